// The field for looking up an address, with the answer under it.
import widgets/combobox { Combobox }
import ../lookup
import ../rules/typed_address { suggestions }
import ../workspace
import ./explanation { Explanation }

pub view Finder() {
  <section class="finder">
    <label for="address">"Look up an address"</label>
    <Combobox
      id="address"
      placeholder="47A Mill Road"
      text={lookup.query}
      options={suggestions(lookup.query, workspace.register)}
      on.input={lookup.search(value)}
      on.pick={lookup.search(value)}
    >
      view row(address) { {address} }
    </Combobox>
    if lookup.typed is some(typed) {
      <Explanation typed={typed}/>
    } else {
      <p class="muted">
        "Type a house number and a street, or pick a house, to see which district has it and why."
      </p>
    }
  </section>
}
