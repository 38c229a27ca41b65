// The drawing of one street.
import ../cursor
import ../lookup
import ../rules/register { Street }
import ../rules/strip { Piece, Slot, columns }
import ../rules/survey { Plot, Survey }
import ./colors { hue_of }

pub view Strip(survey: Survey) {
  live laid_out = columns(survey)
  live longest_label = survey.plots.map(plot => plot.house.label().size).max() else 0

  <div class="strip" style.--label-size={max(3, @longest_label)}>
    for i, column in @laid_out key i {
      <div class="column">
        <div class="kerb odd"><Frontage slot={column.odd} street={survey.street}/></div>
        <div class="road"></div>
        <div class="kerb even"><Frontage slot={column.even} street={survey.street}/></div>
      </div>
    }
  </div>
}

view Frontage(slot: Slot, street: Street) {
  if slot.plot is some(plot) {
    <Building plot={plot} street={street}/>
  } else {
    <div class="vacant"></div>
  }

  for lane, found in slot.lanes key lane {
    if found is some(piece) { <Bar piece={piece}/> } else { <div class="lane"></div> }
  }
}

view Building(plot: Plot, street: Street) {
  live hues = plot.verdict.districts().map(district => hue_of(district))
  live is_chosen = lookup.address == street.address(plot.house)

  <button
    id={if @is_chosen { "chosen-house" } else { none }}
    class="house plain"
    class.chosen={@is_chosen}
    class.gap={plot.verdict is :gap}
    class.overlap={plot.verdict is :overlap(_)}
    style.--hue={@hues.get(0)}
    style.--second-hue={@hues.get(1)}
    aria-label="{plot.house.label()} {street.name}: {plot.verdict.label()}"
    on.click={lookup.pick(plot.house, street.name)}
  >
    {plot.house.label()}
  </button>
}

view Bar(piece: Piece) {
  <div
    class="lane bar"
    class.first={piece.is_first}
    class.last={piece.is_last}
    class.hole={piece.is_hole}
    style.--hue={hue_of(piece.district)}
    class.current={cursor.range_line == piece.line}
    role="presentation"
    aria-hidden="true"
    on.click={cursor.go_to_range(piece.line)}
  >
    if piece.is_first { <span>"{piece.line}"</span> }
  </div>
}
