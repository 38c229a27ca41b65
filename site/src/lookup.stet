// The address that's being looked up, whether it was typed or picked on a strip.
import ./comparison
import ./rules/house { House }
import ./rules/typed_address { Typed, read_address }
import ./workspace

// The id of the house on the strips that has this address.
pub const chosen_id = "chosen-house"
pub const answer_id = "answer"

pub var query = ""

pub live typed = read_address(@query, workspace.register, formerly: comparison.formerly_known)
pub live address = @typed?.address()

pub fn pick(house: House, street_name: Str) { @query = "{house.label()} {street_name}" }

pub fn search(text: Str) {
  @query = text
  found = @address else return
  if workspace.register.knows(found) { show_chosen_house(found.street) }
}

// A removed "7 Avenue 5" could be read as a known house on 7 Avenue. Then its number goes last.
pub fn go_to(house: House, street_name: Str) {
  show_answer()
  wanted = Typed { house, street_name }
  search(wanted.label())
  if @address != wanted.address() { search("{street_name} {house.label()}") }
}

// The panel may have been scrolled down to the counts.
action show_answer() {
  restart if running

  await next_draw()
  Window.scroll_into_view(answer_id)
}

// A long list scrolls to its row again once that's drawn. A street can be taller than the window,
// so the scroll to the house has to come after that.
action show_chosen_house(street_key: Text) {
  restart if running

  Window.reveal_row("streets", street_key)
  await next_draw()
  Window.scroll_into_view(chosen_id)
}

// Looks up the first gap or overlap that's drawn after the current address, or else the first of
// all.
pub fn go_to_next_problem() {
  var starts = List<(Int, House)>()
  for position, survey in workspace.surveys {
    for problem in survey.problems() { starts.push((position, problem.run.houses[0])) }
  }

  here = place_on_page()
  (position, house) = starts.first_where(start => here is some(place) and place < start)
    else starts.first()
    else return

  search("{house.label()} {workspace.surveys[position].street.name}")
}

fn place_on_page() -> (Int, House)? {
  found = try @address
  position: Int = try workspace.surveys.find_where(survey => survey.street.key == found.street)
  (position, found.house)
}
