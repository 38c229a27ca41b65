// Writes CSV for a spreadsheet: every known address, just the changes, or one district's list.
import csv
import ./changes { Change, ChangedStreet, compare }
import ./district_list { list_rows }
import ./district_list_meaning { meant_rows }
import ./house { House }
import ./refusal { read_in_full, refuse_unreadable }
import ./register { Register, Street }
import ./sheet { Sheet }
import ./survey { Plot, Survey, are_surveys_of, survey, survey_all }
import ./verdict { Rule, Verdict, is_alone, is_disputed, is_right, is_unclaimed }

const assignments_header: List<Text> = ["Street", "Number", "District", "Problem"]

const changes_header: List<Text> = [
  "Street", "Number", "Change", "District before", "Problem before", "District now", "Problem now",
]

const district_header: List<Text> = ["Street", "Number", "District"]

// Excel needs this mark to read the file as UTF-8.
const byte_order_mark = "\u{feff}"

pub fn assignments_csv(ranges: Str, register: Register) -> Text {
  claim succeeds == (Sheet.read(ranges).faults.is_empty() and register.faults.is_empty())
  claim if succeeds {
    any rows: List<List<Text>> {
      is_file_of(result, assignments_header, rows)
        and are_right(rows, Sheet.read(ranges).rules, known_houses(register.streets))
    }
  }

  file_of(assignments_header, rows_for(register.streets, read_in_full(ranges, register).rules))
}

pub fn changes_csv(agreed: [Survey], ranges: Str, register: Register) -> Text {
  claim succeeds == (Sheet.read(ranges).faults.is_empty() and register.faults.is_empty())
  claim if succeeds {
    found = compare(agreed, survey_all(register, Sheet.read(ranges).rules))
    any rows: List<List<Text>> {
      is_file_of(result, changes_header, rows) and tell_of(rows, named_changes(found))
    }
  }

  changed = compare(agreed, survey_all(register, read_in_full(ranges, register).rules))
  file_of(changes_header, rows_for_changes(changed))
}

// This takes the register's surveys by the sheet's rules, since with thousands of streets it would
// take seconds to make them again.
pub fn district_csv(district: Text, sheet: Sheet, register: Register, surveys: [Survey]) -> Text {
  claim succeeds == (sheet.faults.is_empty() and register.faults.is_empty())
  claim if succeeds and are_surveys_of(surveys, register, sheet.rules) {
    meant = meant_rows(district, register.streets, sheet.rules)
    any rows: List<List<Text>> {
      is_file_of(result, district_header, rows)
        and rows.size == meant.size
        and every i, it in meant { rows[i] == [it.street_name, it.house.label(), district] }
    }
  }

  refuse_unreadable(sheet, register)
  listed = list_rows(district, surveys)
  file_of(district_header, listed.map(row => [row.street_name, row.house.label(), district]))
}

// The file is the header and then these rows, which a reader of CSV gets back cell for cell.
spec fn is_file_of(file: [u8], header: List<Text>, rows: [List<Text>]) -> Bool {
  file.starts_with(byte_order_mark)
    and csv.is_written_table(file[byte_order_mark.size..], [header] + rows, ',', true)
}

spec fn known_houses(streets: [Street]) -> List<(Street, House)> {
  streets.flat_map(street => street.houses.map(house => (street, house)))
}

// There's one row for each house, in order.
spec fn are_right(rows: [List<Text>], rules: [Rule], houses: [(Street, House)]) -> Bool {
  rows.size == houses.size
    and every i in 0..rows.size { is_right_row(rows[i], rules, houses[i].0, houses[i].1) }
}

// A gap or an overlap has no district, and the last column says why.
spec fn is_right_row(row: [Text], rules: [Rule], street: Street, house: House) -> Bool {
  opaque
  address = street.address(house)
  row.size == 4
    and row[0] == street.name
    and row[1] == house.label()
    and if is_disputed(rules, address) or is_unclaimed(rules, address) {
      row[2] == "" and row[3] != ""
    } else {
      is_alone(rules, row[2], address) and row[3] == ""
    }
}

fn rows_for(streets: [Street], rules: [Rule]) -> List<List<Text>> {
  claim are_right(result, rules, known_houses(streets))

  var rows = List<List<Text>>()
  for street in streets { rows.append(rows_on(street, rules)) }

  rows
}

fn rows_on(street: Street, rules: [Rule]) -> List<List<Text>> {
  claim result.size == street.houses.size
  claim every i, row in result { is_right_row(row, rules, street, street.houses[i]) }

  survey(street, rules).plots.map(plot => row_for(street, plot))
}

fn row_for(street: Street, plot: Plot) -> List<Text> {
  claim every rules: List<Rule> {
    if is_right(plot.verdict, rules, street.address(plot.house)) {
      is_right_row(result, rules, street, plot.house)
    }
  }

  (district, problem) = cells_for(plot.verdict)
  [street.name, plot.house.label(), district, problem]
}

spec fn named_changes(streets: [ChangedStreet]) -> List<(Text, Change)> {
  streets.flat_map(street => street.changes.map(change => (street.name, change)))
}

// There's one row for each change, in order.
spec fn tell_of(rows: [List<Text>], changes: [(Text, Change)]) -> Bool {
  rows.size == changes.size and every i in 0..rows.size {
    rows[i].size == 7 and tells_of(rows[i], changes[i].0, changes[i].1)
  }
}

spec fn tells_of(row: [Text], street_name: Text, change: Change) -> Bool {
  opaque
  row.size == 7
    and row[0] == street_name
    and row[1] == change.house.label()
    and row[2] == change.kind().label
    and are_cells_of(row[3], row[4], change.before)
    and are_cells_of(row[5], row[6], change.after)
}

spec fn are_cells_of(district: Text, problem: Text, verdict: Verdict?) -> Bool {
  if verdict is some(:assigned(name)) {
    district == name and problem == ""
  } else {
    district == "" and (problem == "") == (verdict is none)
  }
}

fn rows_for_changes(streets: [ChangedStreet]) -> List<List<Text>> {
  claim tell_of(result, named_changes(streets))

  var rows = List<List<Text>>()
  for street in streets {
    rows.append(street.changes.map(change => row_for_change(street.name, change)))
  }

  rows
}

fn row_for_change(street_name: Str, change: Change) -> List<Text> {
  claim result.size == 7 and tells_of(result, street_name, change)

  (before, now) = (cells_for(change.before), cells_for(change.after))
  [street_name, change.house.label(), change.kind().label, before.0, before.1, now.0, now.1]
}

// An address's district and its problem, which are both empty if it isn't known.
fn cells_for(verdict: read Verdict?) -> (Text, Text) {
  match verdict {
    none => ("", "")
    some(:assigned(district)) => (district, "")
    some(problem) => ("", problem.label())
  }
}

fn file_of(header: List<Text>, rows: [List<Text>]) -> Text {
  proved require header.size > 0 and every row in rows { row.size > 0 }
  claim is_file_of(result, header, rows)

  formats: List<csv.ColumnFormat> =
    header.map(name => if name == "Number" { :general } else { :words })
  var writer = csv.Writer.for_people(',', formats)
  lines = [header] + rows
  for at, line in lines {
    // What has been written so far reads back as the lines before this one.
    invariant csv.is_written_table(writer.pending_text(), lines[..at], ',', true)

    spec before = writer.pending_text()
    writer.write_row(line)
    proof csv.written_table_grows(writer.pending_text(), before, lines, at, writer)
  }

  "{byte_order_mark}{writer.take_text()}"
}
