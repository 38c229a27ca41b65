// Writes every known address and its district as CSV, for a spreadsheet.
import csv
import ./register { Register }
import ./rewriting { read_in_full }
import ./survey { survey }

// A gap or an overlap has no district, and the last column says why.
pub fn assignments_csv(ranges: Str, register: Register) -> Text {
  sheet = read_in_full(ranges, register)
  var writer = csv.Writer.for_people(',', [:words, :general, :words, :words])
  writer.write_row(["Street", "Number", "District", "Problem"])
  for street in register.streets {
    for plot in survey(street, sheet.rules).plots {
      writer.write_row(match plot.verdict {
        :assigned(district) => [street.name, plot.house.label(), district, ""]
        else => [street.name, plot.house.label(), "", plot.verdict.label()]
      })
    }
  }

  // Excel needs this mark to read the file as UTF-8.
  "\u{feff}{writer.take_text()}"
}
