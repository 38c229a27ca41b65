// What has changed since the agreed version, for the kind of district that's shown.
import ./agreed
import ./rules/change_list { balances }
import ./rules/changes { Change, ChangedStreet, compare }
import ./rules/register { Register }
import ./rules/sheet { Sheet }
import ./rules/survey { survey_all }
import ./rules/verdict { Address }
import ./workspace

live old_register = Register.read(agreed.version?.texts.addresses else "")
live old_sheet = Sheet.read(agreed.version?.texts.of(:ranges(workspace.scheme)) else "")
pub live old_surveys = survey_all(@old_register, @old_sheet.rules)

// A half-typed line would look like a boundary change, so nothing is compared while there is one.
live is_compared = agreed.version is not none and workspace.unreadable_lines.is_empty()

pub live streets: List<ChangedStreet> = if @is_compared {
  compare(@old_surveys, workspace.surveys)
} else {
  []
}

pub live count = @streets.sum(it => it.changes.size)
pub live district_balances = balances(@streets, @old_sheet.districts(), workspace.districts)

// The addresses that were known, which can be looked up even if they've been removed.
pub live formerly_known = if @is_compared { @old_register } else { Register {} }

pub fn street(key: Str) -> ChangedStreet? { @streets.first_where(it => it.key == key) }

pub fn change_at(address: Address) -> Change? { street(address.street)?.change_at(address.house) }
