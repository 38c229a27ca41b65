// The drawing of one street.
import ../cursor
import ../rules/strip { Piece, Slot, columns }
import ../rules/survey { Plot, Survey }
import ../rules/verdict { Verdict }
import ./colors { hue_of }
import ./parts { in_words }

pub view Strip(survey: Survey) {
  live laid_out = columns(survey)
  live longest_label = survey.plots.map(plot => plot.house.label().size).max() else 0

  <div class="strip" style.--label-size={max(3, @longest_label)}>
    for i, column in @laid_out key i {
      <div class="column">
        <div class="kerb odd"><Frontage slot={column.odd} street_name={survey.street.name}/></div>
        <div class="road"></div>
        <div class="kerb even"><Frontage slot={column.even} street_name={survey.street.name}/></div>
      </div>
    }
  </div>
}

view Frontage(slot: Slot, street_name: Str) {
  if slot.plot is some(plot) {
    <Building plot={plot} street_name={street_name}/>
  } else {
    <div class="vacant"></div>
  }

  for lane, found in slot.lanes key lane {
    if found is some(piece) { <Bar piece={piece}/> } else { <div class="lane"></div> }
  }
}

view Building(plot: Plot, street_name: Str) {
  live hues = plot.verdict.districts().map(district => hue_of(district))

  <button
    class="house plain"
    class.gap={plot.verdict is :gap}
    class.overlap={plot.verdict is :overlap(_)}
    style.--hue={@hues.get(0)}
    style.--second-hue={@hues.get(1)}
    aria-label="{plot.house.label()} {street_name}: {describe(plot.verdict)}"
  >
    {plot.house.label()}
  </button>
}

fn describe(verdict: Verdict) -> Text {
  match verdict {
    :gap => "no district"
    :assigned(district) => district
    :overlap(districts) => "claimed by {in_words(districts)}"
  }
}

view Bar(piece: Piece) {
  <div
    class="lane bar"
    class.first={piece.is_first}
    class.last={piece.is_last}
    class.hole={piece.is_hole}
    style.--hue={hue_of(piece.district)}
    class.current={cursor.range_line == piece.line}
    aria-hidden="true"
    on.click={cursor.go_to_range(piece.line)}
  >
    if piece.is_first { <span>"{piece.line}"</span> }
  </div>
}
