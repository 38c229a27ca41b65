// The drawing of one street.
import ../cursor
import ../lookup
import ../rules/house { House }
import ../rules/register { Street }
import ../rules/strip { Piece, Slot, Step, columns, walk }
import ../rules/survey { Plot, Survey }
import ./colors { hue_of }

pub view Strip(survey: Survey) {
  live laid_out = columns(survey)
  live longest_label = survey.plots.map(plot => plot.house.label().size).max() else 0

  // Tab stops at one house in each street, and the arrow keys reach the others.
  live tab_stop = if lookup.address is some(address)
      and address.street == survey.street.key
      and survey.street.houses.has(address.house) {
    address.house
  } else {
    survey.street.houses[0]
  }

  fn press(key: KeyEvent) {
    step = step_for(key.key) else return
    if key.alt or key.meta { return }
    key.prevent_default()
    lookup.pick(walk(@laid_out, @tab_stop, step), survey.street.name)
    Window.focus(lookup.chosen_id)
  }

  <div
    class="strip"
    role="toolbar"
    aria-label="Houses of {survey.street.name}"
    style.--label-size={max(3, @longest_label)}
    on.keydown={press(event)}
  >
    for i, column in @laid_out key i {
      <div class="column">
        <div class="kerb odd">
          <Frontage slot={column.odd} street={survey.street} tab_stop={@tab_stop}/>
        </div>
        <div class="road"></div>
        <div class="kerb even">
          <Frontage slot={column.even} street={survey.street} tab_stop={@tab_stop}/>
        </div>
      </div>
    }
  </div>
}

table step_for(key: Str) -> Step? {
  "ArrowLeft"  => :back
  "ArrowRight" => :forward
  "ArrowUp"    => :to_odd
  "ArrowDown"  => :to_even
  else         => none
}

view Frontage(slot: Slot, street: Street, tab_stop: House) {
  if slot.plot is some(plot) {
    <Building plot={plot} street={street} is_tab_stop={plot.house == tab_stop}/>
  } else {
    <div class="vacant"></div>
  }

  for lane, found in slot.lanes key lane {
    if found is some(piece) { <Bar piece={piece}/> } else { <div class="lane"></div> }
  }
}

view Building(plot: Plot, street: Street, is_tab_stop: Bool) {
  live hues = plot.verdict.districts().map(district => hue_of(district))
  live is_chosen = lookup.address == street.address(plot.house)

  <button
    id={if @is_chosen { lookup.chosen_id } else { none }}
    class="house plain"
    tabindex={if is_tab_stop { 0 } else { -1 }}
    class.chosen={@is_chosen}
    class.gap={plot.verdict is :gap}
    class.overlap={plot.verdict is :overlap(_)}
    style.--hue={@hues.get(0)}
    style.--second-hue={@hues.get(1)}
    aria-label="{plot.house.label()} {street.name}: {plot.verdict.label()}"
    on.click={lookup.pick(plot.house, street.name)}
  >
    {plot.house.label()}
    if plot.verdict is not :assigned(_) { <span class="flag"></span> }
  </button>
}

view Bar(piece: Piece) {
  <div
    class="lane bar"
    class.first={piece.is_first}
    class.last={piece.is_last}
    class.hole={piece.is_hole}
    style.--hue={hue_of(piece.district)}
    class.current={cursor.range_line == piece.line}
    role="presentation"
    aria-hidden="true"
    on.click={cursor.go_to_range(piece.line)}
  >
    if piece.is_first { <span>"{piece.line}"</span> }
  </div>
}
