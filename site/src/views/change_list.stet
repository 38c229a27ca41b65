// Lists what each district has gained and lost since the agreed version, and then each change.
import extra/data_table
import widgets/dialog
import ../comparison
import ../files
import ../lookup
import ../rules/change_list { ChangeEntry, entries_of }
import ../rules/changes { ChangedStreet }
import ../workspace

pub view ChangeList(since: Str, on.close) {
  <dialog.Dialog class="change-list" aria-labelledby="changes-title" on.close={on.close()}>
    <hgroup>
      <h2 id="changes-title" tabindex="-1" autofocus>
        "Changes to {workspace.scheme.name} districts"
      </h2>
      <p>"{comparison.count.with_noun("address has", "addresses have")} changed {since}."</p>
    </hgroup>
    <div class="scroller">
      <Balances/>
      for street in comparison.streets row_height 160 {
        <StreetEntries street={street} on.choose={on.close()}/>
      }
    </div>
    <footer>
      <button on.click={files.export_changes()}>"Export the changes"</button>
      <button on.click={on.close()}>"Close"</button>
    </footer>
  </dialog.Dialog>
}

view Balances() {
  live columns = [
    data_table.column("district", "District", sortable: false),
    data_table.column("gained", "Gained", sortable: false, width: 60, numeric: true),
    data_table.column("lost", "Lost", sortable: false, width: 60, numeric: true),
  ]

  live table =
    data_table.table(comparison.district_balances, it => it.district, @columns, is_paged: false)

  if comparison.district_balances.is_empty() {
    <p class="others">"No district gained or lost any."</p>
  } else {
    <data_table.Table
      table={@table}
      label="Addresses gained and lost"
      cards={false}
      class="balances"
    >
      view cell(balance, field) {
        match field {
          "gained" => "{balance.gained.with_commas()}"
          "lost" => "{balance.lost.with_commas()}"
          else => "{balance.district}"
        }
      }
    </data_table.Table>
    <p class="others muted">"No other district gained or lost any."</p>
  }
}

view StreetEntries(street: ChangedStreet, on.choose) {
  live entries = entries_of(street)

  fn choose(entry: ChangeEntry) {
    on.choose()
    lookup.go_to(entry.first().house, street.name)
  }

  <section aria-label={street.name}>
    <h3>{street.name}</h3>
    <ul>
      for entry in @entries key entry.first().house row_height 60 {
        change = entry.first()
        was = change.before?.standing() else "not known"
        now = change.after?.standing() else "not known"
        <li>
          <button class="entry plain" on.click={choose(entry)}>
            <strong>{entry.span().label()}</strong>
            <span class="badge" class.warning={change.kind() == :unsettled}>
              {change.kind().label}
            </span>
            <span class="count muted">{entry.changes.size.with_noun("address", "addresses")}</span>
            <span class="fate">"Was {was}. Now {now}."</span>
          </button>
        </li>
      }
    </ul>
  </section>
}
