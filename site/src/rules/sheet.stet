// Reads a whole text of ranges, in which each district's lines follow its heading.
import unicode
import ./clauses { Fault, read_street_line, whole_line_mistake, without_comment }
import ./reading {
  Reading, entry_of, first_spelling_of, is_heading, is_under, kind_of, name_in_brackets, reading_of,
  trimmed,
}
import ./verdict { Rule, key_of }

pub data Heading { line: Int, district: Text }

// A district is always spelled as it is in its first heading.
pub data Sheet { headings: List<Heading> = [], rules: List<Rule> = [], faults: List<Fault> = [] }

pub fn Sheet.read(text: Str) -> Sheet {
  claim result.follows(reading_of(text.parts('\n')))
  claim result.is_placed_in(text.parts('\n'))

  var sheet = Sheet {}, district: Text? = none
  spec lines = text.parts('\n')
  for index, whole_line in text.split('\n').list() {
    invariant sheet.reading(district) == reading_of(lines[..index])
    invariant sheet.is_placed_in(lines)

    prove lines[..index + 1][..index] == lines[..index]
    sheet.read_line(index + 1, without_comment(whole_line), edit district)
  }

  sheet
}

// The sheet has just the reading's headings, rules and faults.
pub spec fn Sheet.follows(self, reading: Reading) -> Bool { @reading(reading.district) == reading }

// A line that came just after a heading or a rule would belong to the same district.
pub spec fn Sheet.is_placed_in(self, lines: [List<u8>]) -> Bool {
  (every heading in @headings { is_under(heading.district, lines, heading.line) })
    and every rule in @rules { is_under(rule.district, lines, rule.line) }
}

// Whatever has been added has this line's number and district.
spec fn Sheet.adds_only(self, earlier: Sheet, number: Int, district: Text?) -> Bool {
  (every it in @headings {
    earlier.headings.has(it) or (it.line == number and district == it.district)
  })
    and every it in @rules {
      earlier.rules.has(it) or (it.line == number and district == it.district)
    }
}

spec fn Sheet.reading(self, district: List<u8>?) -> Reading {
  Reading {
    headings: @headings.map(heading => heading.district.bytes),
    district,
    entries: @rules.map(entry_of),
    places: @rules.map(rule => rule.line),
    faults: @faults.map(fault => Int(fault.line)),
  }
}

fn Sheet.read_line(edit self, number: Size, line: Str, edit district: Text?) {
  claim @reading(district) == (old self).reading(old district).after(kind_of(line), number)
  claim @adds_only(old self, number, district)

  if unicode.trim(line).is_empty() { return }
  @add_line(number, line, edit district) catch mistake {
    @faults.push(Fault { line: number, mistake })
  }
}

fn Sheet.add_line(edit self, number: Size, line: Str, edit district: Text?) {
  spec expected = (old self).reading(old district).after(kind_of(line), number)
  proved require trimmed(line).size > 0
  claim expected
    == if succeeds { @reading(district) } else { @reading(district).with_fault(number) }
  claim @adds_only(old self, number, district)

  if looks_like_heading(line) {
    // If this heading is broken, its lines mustn't fall to the district above it.
    district = none
    name = @first_spelling(read_heading(line))
    @headings.push(Heading { line: number, district: name })
    district = name
    return
  }

  street_line = read_street_line(line)
  @rules.push(Rule {
    line: number,
    district: district
      else fail whole_line_mistake(line, "This needs a [District] heading above it."),
    street: key_of(street_line.street_name),
    street_name: street_line.street_name,
    numbers: street_line.numbers,
  })
}

fn looks_like_heading(line: Str) -> Bool {
  claim result == is_heading(line)

  ends_in_colon = line.find_last(':') is some(at) and unicode.trim(line[at + 1..]).is_empty()
  line.has('[') or line.has(']') or ends_in_colon
}

fn read_heading(line: Str) -> Text {
  claim if succeeds {
    name_in_brackets(trimmed(line)) == result.bytes
  } else {
    name_in_brackets(trimmed(line)) is none
  }

  bracketed = unicode.trim(line).strip_prefix("[")?.strip_suffix("]")
  name = unicode.trim(bracketed else "")
  if name.is_empty() or name.has('[') or name.has(']') {
    fail whole_line_mistake(line, "Write a district's name in brackets, as in [Riverside].")
  }

  name
}

fn Sheet.first_spelling(self, name: Str) -> Text {
  claim result == first_spelling_of(name, @headings.map(heading => heading.district.bytes))

  key = key_of(name)
  earlier = @headings.first_where(heading => key_of(heading.district) == key) else return name
  earlier.district
}

// In the order of their first headings.
pub fn Sheet.districts(self) -> List<Text> {
  var names = List<Text>()
  for heading in @headings { names.push_unique(heading.district) }
  names
}

// The number of the district's last line or heading, or 0 if it has none.
pub fn Sheet.last_line_of(self, district: Str) -> Int {
  heading = @headings.last_where(it => it.district == district)?.line else 0
  max(heading, @rules.last_where(it => it.district == district)?.line else 0)
}
