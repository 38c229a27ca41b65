// Reads a whole text of ranges, in which each district's lines follow its heading.
import unicode
import ./clauses { Fault, read_street_line, whole_line_mistake, without_comment }
import ./verdict { Rule, key_of }

pub data Heading { line: Int, district: Text }

// A district is always spelled as it is in its first heading.
pub data Sheet { headings: List<Heading> = [], rules: List<Rule> = [], faults: List<Fault> = [] }

pub fn Sheet.read(text: Str) -> Sheet {
  var sheet = Sheet {}, district: Text? = none
  for index, whole_line in text.split('\n').list() {
    line = without_comment(whole_line)
    if unicode.trim(line).is_empty() { continue }
    sheet.add_line(index + 1, line, edit district) catch mistake {
      sheet.faults.push(Fault { line: index + 1, mistake })
    }
  }

  sheet
}

fn Sheet.add_line(edit self, number: Size, line: Str, edit district: Text?) {
  if looks_like_heading(line) {
    // If this heading is broken, its lines mustn't fall to the district above it.
    district = none
    name = @first_spelling(read_heading(line))
    @headings.push(Heading { line: number, district: name })
    district = name
    return
  }

  street_line = read_street_line(line)
  @rules.push(Rule {
    line: number,
    district: district
      else fail whole_line_mistake(line, "This needs a [District] heading above it."),
    street: key_of(street_line.street_name),
    street_name: street_line.street_name,
    numbers: street_line.numbers,
  })
}

fn looks_like_heading(line: Str) -> Bool {
  line.has('[') or line.has(']') or unicode.trim(line).ends_with(":")
}

fn read_heading(line: Str) -> Text {
  bracketed = unicode.trim(line).strip_prefix("[")?.strip_suffix("]")
  name = unicode.trim(bracketed else "")
  if name.is_empty() or name.has('[') or name.has(']') {
    fail whole_line_mistake(line, "Write a district's name in brackets, as in [Riverside].")
  }

  name
}

fn Sheet.first_spelling(self, name: Str) -> Text {
  key = key_of(name)
  earlier = @headings.first_where(heading => key_of(heading.district) == key) else return name
  earlier.district
}

// In the order of their first headings.
pub fn Sheet.districts(self) -> List<Text> {
  var names = List<Text>()
  for heading in @headings { names.push_unique(heading.district) }
  names
}

// The number of the district's last line or heading, or 0 if it has none.
pub fn Sheet.last_line_of(self, district: Str) -> Int {
  heading = @headings.last_where(it => it.district == district)?.line else 0
  max(heading, @rules.last_where(it => it.district == district)?.line else 0)
}
