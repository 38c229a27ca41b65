// What a whole text of ranges means. None of this runs: it's the definition that `Sheet.read` is
// proved to follow, for every text.
import unicode
import ./grammar { Clauses, meaning_of }
import ./verdict { Rule, key_of }

// What one line is, whatever the lines around it. A broken heading has no name.
pub spec type LineKind =
  | blank
  | heading(name: List<u8>?)
  | ranges(street_name: List<u8>, clauses: Clauses)
  | unreadable

// `line` has had its comment removed.
pub spec fn kind_of(line: [u8]) -> LineKind {
  opaque

  claim if result is :ranges(_, clauses) { clauses.are_writable() }

  if trimmed(line).size == 0 { return :blank }
  if is_heading(line) { return :heading(name_in_brackets(trimmed(line))) }
  (street, some(rest)) = line.cut(',') else return :unreadable
  clauses = meaning_of(rest) else return :unreadable
  if trimmed(street).size == 0 { :unreadable } else { :ranges(trimmed(street), clauses) }
}

pub spec fn is_heading(line: [u8]) -> Bool {
  line.has('[')
    or line.has(']')
    or (line.find_last(':') is some(at) and trimmed(line[at + 1..]).size == 0)
}

pub spec fn name_in_brackets(line: [u8]) -> List<u8>? {
  if line.size < 2 or line[0] != '[' or line[line.size - 1] != ']' { return none }
  name = trimmed(line[1..line.size - 1])
  if name.size == 0 or name.has('[') or name.has(']') { none } else { name }
}

// A line of ranges can begin with this name.
pub spec fn is_street_name(name: [u8]) -> Bool {
  name.size > 0
    and trimmed(name) == name
    and every c in name { c is not ',' | '#' | '\n' | '[' | ']' }
}

// A line of ranges, but for its place in the text.
pub spec data SheetEntry {
  district: List<u8>,
  street: List<u8>,
  street_name: List<u8>,
  clauses: Clauses,
}

pub spec fn entry_of(rule: Rule) -> SheetEntry {
  clauses = Clauses { spans: rule.numbers.spans, exceptions: rule.numbers.exceptions }
  SheetEntry {
    district: rule.district,
    street: rule.street,
    street_name: rule.street_name,
    clauses,
  }
}

// `district` is the one that the next line would belong to. `places` has each entry's line number.
pub spec data Reading {
  headings: List<List<u8>> = [],
  district: List<u8>? = none,
  entries: List<SheetEntry> = [],
  places: List<Int> = [],
  faults: List<Int> = [],
}

pub spec fn reading_of(lines: [List<u8>]) -> Reading {
  decreases lines.size
  claim result.places.size == result.entries.size
  claim every entry in result.entries { entry.clauses.are_writable() }

  if lines.size == 0 { return Reading {} }
  reading_of(lines[..lines.size - 1]).after(kind_of(lines[lines.size - 1].cut('#').0), lines.size)
}

// The text has no fault, and these are its rules.
pub spec fn are_read_from(rules: [Rule], text: [u8]) -> Bool {
  reading = reading_of(text.parts('\n'))
  reading.faults.size == 0
    and reading.entries == rules.map(entry_of)
    and reading.places == rules.map(rule => rule.line)
}

pub spec fn are_writable(rules: [Rule]) -> Bool {
  every rule in rules { rule.numbers.is_writable() }
}

// After this many lines, the next would belong to the district.
pub spec fn is_under(district: [u8], lines: [List<u8>], count: Int) -> Bool {
  0 <= count <= lines.size and reading_of(lines[..count]).district == district
}

pub spec fn Reading.after(self, kind: LineKind, number: Int) -> Reading {
  faulted = @with_fault(number)
  match kind {
    :blank => self
    :unreadable => faulted
    :heading(none) => Reading { ..faulted, district: none }
    :heading(some(name)) => {
      district = first_spelling_of(name, @headings)
      Reading { ..self, headings: @headings + [district], district }
    }
    :ranges(street_name, clauses) => {
      district = @district else return faulted
      entry = SheetEntry { district, street: key_for(street_name), street_name, clauses }
      Reading { ..self, entries: @entries + [entry], places: @places + [number] }
    }
  }
}

pub spec fn Reading.with_fault(self, number: Int) -> Reading {
  Reading { ..self, faults: @faults + [number] }
}

pub spec fn first_spelling_of(name: [u8], headings: [List<u8>]) -> List<u8> {
  at = headings.find_where(heading => key_for(heading) == key_for(name)) else return name
  headings[at]
}

// A proof's bytes needn't be text that code could hold, so these two leave any others alone.
pub spec fn trimmed(text: [u8]) -> [u8] {
  if is_text(text) { unicode.trim(text) } else { text }
}

pub spec fn key_for(name: [u8]) -> [u8] {
  if is_text(name) and key_of(name) returns _ { key_of(name) } else { name }
}

pub spec fn is_text(text: [u8]) -> Bool { is_utf8(text) and text.size <= Size.max_items() }

pub proof fn trimming(text: [u8]) {
  require is_text(text)
  claim is_text(trimmed(text)) and trimmed(trimmed(text)) == trimmed(text)
  claim every c in trimmed(text) { text.has(c) }
}
