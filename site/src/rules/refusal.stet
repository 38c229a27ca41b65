// Why Tidy, Give to or an export may refuse to run.
import ./reading { are_read_from, are_writable }
import ./register { Register }
import ./sheet { Sheet }

pub table Refusal       | message: Str {
  unreadable_ranges     | "Mend the lines that can't be read first, since there's no telling what they claim."
  unreadable_addresses  | "Mend the known addresses that can't be read first, or one might change district."
  would_move_an_address | "That would have moved another address, so nothing has been changed."
}

// Nobody knows what an unreadable line was meant to say, so no change or export is safe beside one.
pub fn read_in_full(text: Str, register: Register) -> Sheet {
  claim succeeds == (Sheet.read(text).faults.is_empty() and register.faults.is_empty())
  claim if succeeds {
    result == Sheet.read(text) and are_read_from(result.rules, text) and are_writable(result.rules)
  }

  sheet = Sheet.read(text)
  refuse_unreadable(sheet, register)
  sheet
}

pub fn refuse_unreadable(sheet: Sheet, register: Register) {
  if not sheet.faults.is_empty() { fail Refusal.unreadable_ranges }
  if not register.faults.is_empty() { fail Refusal.unreadable_addresses }
}
