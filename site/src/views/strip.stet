// The drawing of one street.
import ../comparison
import ../cursor
import ../lookup
import ../rules/house { House }
import ../rules/register { Street }
import ../rules/strip { Piece, Slot, Step, Stretch, column_of, columns, stretches, walk }
import ../rules/survey { Plot, Survey }
import ./colors { hue_of }

pub view Strip(survey: Survey) {
  live laid_out = columns(survey)
  live longest_label = survey.plots.map(plot => plot.house.label().size).max() else 0
  live changed = comparison.street(survey.street.key)

  // Tab stops at one house in each street, and the arrow keys reach the others.
  live tab_stop = if lookup.address is some(address)
      and address.street == survey.street.key
      and survey.street.houses.has(address.house) {
    address.house
  } else {
    survey.street.houses[0]
  }

  live all_stretches = stretches(@laid_out)
  live tab_stop_column =
    column_of(@laid_out, @tab_stop) else panic("every known house has a column")
  live shown = @all_stretches.first_where(stretch => @tab_stop_column < stretch.end)
    else panic("every column is in a stretch")

  fn has_changed(slot: Slot) -> Bool {
    slot.plot is some(plot) and @changed?.change_at(plot.house) is not none
  }

  fn press(key: KeyEvent) {
    step = step_for(key.key) else return
    if key.alt or key.meta { return }
    key.prevent_default()
    lookup.pick(walk(@laid_out, @tab_stop, step), survey.street.name)
    Window.focus(lookup.chosen_id)
  }

  if @all_stretches.size > 1 {
    <StretchButtons choices={@all_stretches} shown={@shown} street_name={survey.street.name}/>
  }

  <div
    class="strip"
    role="toolbar"
    aria-label="Houses of {survey.street.name}"
    style.--label-size={max(3, @longest_label)}
    on.keydown={press(event)}
  >
    for i, column in @laid_out[@shown.start..@shown.end] key i {
      <div class="column">
        <div class="kerb odd">
          <Frontage
            slot={column.odd}
            street={survey.street}
            tab_stop={@tab_stop}
            is_changed={has_changed(column.odd)}
          />
        </div>
        <div class="road"></div>
        <div class="kerb even">
          <Frontage
            slot={column.even}
            street={survey.street}
            tab_stop={@tab_stop}
            is_changed={has_changed(column.even)}
          />
        </div>
      </div>
    }
  </div>
}

view StretchButtons(choices: [Stretch], shown: Stretch, street_name: Str) {
  <div class="stretches" role="group" aria-label="Stretches of {street_name}">
    for stretch in choices {
      <button
        class="small"
        class.primary={stretch == shown}
        aria-pressed={stretch == shown}
        on.click={lookup.pick(stretch.first, street_name)}
      >
        "{stretch.first.label()} to {stretch.last.label()}"
      </button>
    }
  </div>
}

table step_for(key: Str) -> Step? {
  "ArrowLeft"  => :back
  "ArrowRight" => :forward
  "ArrowUp"    => :to_odd
  "ArrowDown"  => :to_even
  else         => none
}

view Frontage(slot: Slot, street: Street, tab_stop: House, is_changed: Bool) {
  if slot.plot is some(plot) {
    <Building
      plot={plot}
      street={street}
      is_tab_stop={plot.house == tab_stop}
      is_changed={is_changed}
    />
  } else {
    <div class="vacant"></div>
  }

  for lane, found in slot.lanes key lane {
    if found is some(piece) { <Bar piece={piece}/> } else { <div class="lane"></div> }
  }
}

view Building(plot: Plot, street: Street, is_tab_stop: Bool, is_changed: Bool) {
  live hues = plot.verdict.districts().map(district => hue_of(district))
  live is_chosen = lookup.address == street.address(plot.house)

  <button
    id={if @is_chosen { lookup.chosen_id } else { none }}
    class="house plain"
    tabindex={if is_tab_stop { 0 } else { -1 }}
    class.chosen={@is_chosen}
    class.gap={plot.verdict is :gap}
    class.overlap={plot.verdict is :overlap(_)}
    style.--hue={@hues.get(0)}
    style.--second-hue={@hues.get(1)}
    aria-label="{plot.house.label()} {street.name}: {plot.verdict.label()}{if is_changed { ", changed" } else { "" }}"
    on.click={lookup.pick(plot.house, street.name)}
  >
    {plot.house.label()}
    if plot.verdict is not :assigned(_) { <span class="flag"></span> }
    if is_changed { <span class="change-mark"></span> }
  </button>
}

view Bar(piece: Piece) {
  <div
    class="lane bar"
    class.first={piece.is_first}
    class.last={piece.is_last}
    class.hole={piece.is_hole}
    style.--hue={hue_of(piece.district)}
    class.current={cursor.range_line == piece.line}
    role="presentation"
    aria-hidden="true"
    on.click={cursor.go_to_range(piece.line)}
  >
    if piece.is_first { <span>"{piece.line}"</span> }
  </div>
}
