// How many addresses each district has, and how many are still to settle.
import icons { Icon }
import ../files
import ../lookup
import ../workspace
import ./change_count { ChangeCount }
import ./colors { hue_of }
import ./parts { DistrictName, DocumentLink }

live tally = workspace.tally

pub view Summary() {
  <section class="summary">
    <h2>"{workspace.scheme.title} districts"</h2>
    <p class="headline">{headline()}</p>
    <Shares/>
    <ul class="legend districts">
      for district in workspace.districts {
        <li>
          <DistrictName district={district}/><span>{@tally.count_of(district).with_commas()}</span>
          <ListButton district={district}/>
        </li>
      }
    </ul>
    <ul class="legend">
      <li class="overlap" class.none={@tally.overlaps == 0}>
        <span class="name">"Claimed twice"</span><span>{@tally.overlaps.with_commas()}</span>
      </li>
      <li class="gap" class.none={@tally.gaps == 0}>
        <span class="name">"Left out"</span><span>{@tally.gaps.with_commas()}</span>
      </li>
    </ul>
    for i, line in workspace.unreadable_lines key i {
      <p class="unreadable">
        <DocumentLink to={line}/>" can't be read, so the strips and these counts leave it out."
      </p>
    }

    if @tally.gaps + @tally.overlaps > 0 {
      <button on.click={lookup.go_to_next_problem()}>
        "Next problem"<Icon name={icons.arrow_down}/>
      </button>
    }

    <ChangeCount/>
  </section>
}

// A `data-tip` would cover the next district's button.
view ListButton(district: Str) {
  <button
    class="ghost icon small"
    aria-label="Download the addresses of {district}"
    title="Download its addresses as CSV"
    on.click={files.export_district(district)}
  >
    <Icon name={icons.download}/>
  </button>
}

fn headline() -> Text {
  if @tally.total() == 0 { return "No addresses are known yet." }
  if @tally.settled() == @tally.total() { return "Every known address has exactly one district." }
  "Assigned: {@tally.settled().with_commas()} of {@tally.total().with_noun("address", "addresses")}."
}

view Shares() {
  <div class="shares" aria-hidden="true">
    for district in workspace.districts {
      if @tally.count_of(district) > 0 {
        <div style.flex-grow={@tally.count_of(district)} style.--hue={hue_of(district)}></div>
      }
    }

    if @tally.overlaps > 0 {
      <div class="overlap" style.flex-grow={@tally.overlaps}></div>
    }
    if @tally.gaps > 0 { <div class="gap" style.flex-grow={@tally.gaps}></div> }
  </div>
}
