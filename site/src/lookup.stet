// The address that's being looked up, whether it was typed or picked on a strip.
import ./rules/house { House }
import ./rules/typed_address { read_address }
import ./workspace

pub var query = ""

pub live typed = read_address(@query, workspace.register)
pub live address = @typed?.address()

pub fn pick(house: House, street_name: Str) { @query = "{house.label()} {street_name}" }

pub fn search(text: Str) {
  @query = text
  found = @address else return
  if not workspace.register.knows(found) { return }
  Window.reveal_row("streets", found.street)
  Window.scroll_into_view("chosen-house")
}
