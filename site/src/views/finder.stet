// The field for looking up an address, with the answer under it.
import icons { Icon }
import widgets/combobox { Combobox }
import ../comparison
import ../lookup
import ../rules/typed_address { suggestions }
import ../workspace
import ./explanation { Explanation }

pub view Finder() {
  <section class="finder">
    <label for="address">"Look up an address"</label>
    <div class="field">
      <Combobox
        id="address"
        placeholder="Number and street"
        text={lookup.query}
        options={suggestions(lookup.query, workspace.register, formerly: comparison.formerly_known)}
        // An address has its explanation, which a message here would cover and might contradict.
        no_options={if lookup.typed is none { "No matches" } else { "" }}
        on.input={lookup.search(value)}
        on.pick={lookup.search(value)}
      >
        view row(address) { {address} }
      </Combobox>
      <button
        class="ghost icon"
        aria-label="Clear the address"
        disabled={lookup.query.is_empty()}
        on.click={lookup.search("")}
      >
        <Icon name={icons.x}/>
      </button>
    </div>
    if lookup.typed is some(typed) { <Explanation typed={typed}/> } else { <Invitation/> }
  </section>
}

view Invitation() {
  <div class="invitation">
    <p class="muted">"Type an address, or pick a house, to see which district has it and why."</p>
    <div class="samples">
      for sample in samples() {
        <button class="small" on.click={lookup.search(sample)}>{sample}</button>
      }
    </div>
  </div>
}

// An assigned address, a gap and an overlap, if the first few streets have them.
fn samples() -> List<Text> {
  var by_claimants = Map<Int, Text>()
  for survey in workspace.surveys[..min(10, workspace.surveys.size)] {
    for plot in survey.plots {
      claimants = min(2, plot.verdict.districts().size)
      if not by_claimants.has(claimants) {
        by_claimants[claimants] = "{plot.house.label()} {survey.street.name}"
      }
    }
  }

  by_claimants.values()
}
