// The lemmas which show that a rewritten text reads back as its rules. None of this runs.
import ./grammar { Clauses, meaning_of, words_in }
import ./reading {
  Reading, SheetEntry, are_read_from, entry_of, is_heading, is_street_name, is_text, is_under,
  key_for, kind_of, reading_of, trimmed,
}
import ./rewriting { carries, is_respelled, written_entries }
import ./verdict { Address, Rule, is_same_at }
import ./spelling { is_label, words_add_up }

pub spec fn is_renumbered(new: [u8], line: [u8], clauses: Clauses) -> Bool {
  kind_of(line) is :ranges(name, _) and kind_of(new) == :ranges(name, clauses)
}

// A line that keeps its street and gets new numbers is a line of those numbers.
pub proof fn renumbered_line_reads(line: [u8], label: [u8], padding: [u8], clauses: Clauses) {
  require kind_of(line) is :ranges(_, _)
  require is_label(label) and meaning_of(label) == clauses
  require padding == "" or padding == "  "
  claim is_renumbered(line.cut(',').0 + ", " + label + padding, line, clauses)

  street = line.cut(',').0
  line_reads(street, label, padding, clauses)
}

proof fn line_reads(street: [u8], label: [u8], padding: [u8], clauses: Clauses) {
  require trimmed(street).size > 0
    and not street.has(',')
    and not street.has('[')
    and not street.has(']')
  require is_label(label) and meaning_of(label) == clauses
  require padding == "" or padding == "  "
  claim kind_of(street + ", " + label + padding) == :ranges(trimmed(street), clauses)

  rest = " " + label + padding
  line = street + ", " + label + padding
  is_no_heading(street, label, padding)
  cut_join(street, ',', rest)
  prove line.has(',') and trimmed(line).size > 0
  if padding.size > 0 { words_add_up(label, padding) }

  prove words_in(rest) == words_in(label)
}

proof fn is_no_heading(street: [u8], label: [u8], padding: [u8]) {
  require not street.has('[') and not street.has(']')
  require is_label(label) and (padding == "" or padding == "  ")
  claim not is_heading(street + ", " + label + padding)
}

pub proof fn indent_is_blank(indent: [u8]) {
  require is_text(indent) and every c in indent { c is ' ' | '\t' | '\n' | '\r' | 12 }
  claim kind_of(indent) == :blank
}

// A later line only adds to a reading, and adds nothing for an earlier line.
pub proof fn reading_grows(lines: [List<u8>], count: Int) {
  require 0 <= count <= lines.size

  spec (part, whole) = (reading_of(lines[..count]), reading_of(lines))
  claim part.faults.size <= whole.faults.size and part.entries.size <= whole.entries.size
  claim every i in 0..part.entries.size {
    part.entries[i] == whole.entries[i] and part.places[i] == whole.places[i]
  }

  claim every i in part.places.size..whole.places.size { whole.places[i] > count }

  decreases lines.size

  if count < lines.size { reading_grows(lines[..lines.size - 1], count) }
}

pub proof fn reads_one_more(lines: [List<u8>], line: [u8]) {
  claim reading_of(lines + [line])
    == reading_of(lines).after(kind_of(line.cut('#').0), lines.size + 1)
}

pub proof fn lines_split_back(lines: [List<u8>]) {
  require every line in lines { not line.has('\n') }
  claim lines.size == 0 or lines.join("\n").parts('\n') == lines
  claim reading_of(lines.join("\n").parts('\n')) == reading_of(lines)

  if lines.size > 1 { lines_split_back(lines[..lines.size - 1]) }
}

// The next rule has this line's number just if the line is one of ranges, and then it's the line's.
pub proof fn finds_its_rule(text: [u8], rules: [Rule], index: Int) {
  spec lines = text.parts('\n')

  require are_read_from(rules, text) and 0 <= index < lines.size

  spec (reading, kind) = (reading_of(lines[..index]), kind_of(lines[index].cut('#').0))
  spec (next, then) = (reading.entries.size, reading.after(kind, index + 1))
  claim reading_of(lines[..index + 1]) == then and then.faults.size == 0
  claim not lines[index].has('\n')
  claim (next < rules.size and rules[next].line == index + 1) == (kind is :ranges(_, _))
  claim if kind is :ranges(_, _) { then.entries == reading.entries + [entry_of(rules[next])] }

  reading_grows(lines, index + 1)
}

// What holds of the lines that have been written so far.
pub spec fn are_written(lines: [List<u8>], was: Reading, rules: [Rule]) -> Bool {
  opaque
  carries(reading_of(lines), was, rules) and every line in lines { not line.has('\n') }
}

pub proof fn adds_a_rule(
  lines: [List<u8>],
  was: Reading,
  rules: [Rule],
  line: [u8],
  number: Int,
  before: Rule,
  after: Rule,
  written: List<u8>?,
) {
  spec then = was.after(kind_of(line.cut('#').0), number)

  require are_written(lines, was, rules) and is_respelled(written, line, after.numbers)
  require then.entries == was.entries + [entry_of(before)]
  require after == Rule { ..before, numbers: after.numbers }

  claim are_written(
    if written is some(kept) { lines + [kept] } else { lines },
    then,
    rules + [after],
  )

  prove written_entries(rules + [after]) == written_entries(rules) + written_entries([after])
}

pub spec fn claim_alike(a: [Rule], b: [Rule]) -> Bool {
  every address: Address { is_same_at(address, a, b) }
}

pub proof fn same_entries_claim_alike(reread: [Rule], written: [Rule]) {
  require is_permutation(reread.map(entry_of), written_entries(written))
  claim claim_alike(reread, written)

  kept = written.filter(rule => rule.numbers.spans.size > 0)
  prove every rule in reread { kept.map(entry_of).has(entry_of(rule)) }
  prove every rule in kept { reread.map(entry_of).has(entry_of(rule)) }
  prove claim_alike(reread, kept)
}

pub proof fn new_line_reads(name: [u8], label: [u8], clauses: Clauses) {
  require is_street_name(name) and is_label(label) and meaning_of(label) == clauses
  claim is_line_of(name + ", " + label, name, clauses)

  line_reads(name, label, "", clauses)
}

pub spec fn is_line_of(line: [u8], name: [u8], clauses: Clauses) -> Bool {
  not line.has('\n') and kind_of(line.cut('#').0) == :ranges(name, clauses)
}

// A new line adds its own entry, and changes the meaning of no line below it.
pub proof fn inserted_line_reads(lines: [List<u8>], at: Int, line: [u8], entry: SheetEntry) {
  require is_under(entry.district, lines, at) and is_line_of(line, entry.street_name, entry.clauses)
  require entry.street == key_for(entry.street_name)

  spec (was, new) = (reading_of(lines), reading_of(lines[..at] + [line] + lines[at..]))
  claim new.headings == was.headings
    and new.district == was.district
    and new.faults.size == was.faults.size
  claim is_permutation(new.entries, was.entries + [entry])

  decreases lines.size

  if at < lines.size {
    (above, last) = (lines[..lines.size - 1], lines[lines.size - 1])
    inserted_line_reads(above, at, line, entry)
    prove lines[..at] + [line] + lines[at..] == above[..at] + [line] + above[at..] + [last]
    reads_one_more(above[..at] + [line] + above[at..], last)
  }
}
