// Writes changed rules back into the text that they came from, and leaves the rest of it alone.
import ./grammar { Clauses }
import ./reading {
  LineKind, Reading, SheetEntry, are_read_from, entry_of, is_street_name, is_under, key_for,
  kind_of, reading_of,
}
import ./rereading {
  adds_a_rule, are_written, finds_its_rule, indent_is_blank, inserted_line_reads, is_renumbered,
  lines_split_back, new_line_reads, renumbered_line_reads,
}
import ./sheet { Sheet }
import ./span { Numbers }
import ./verdict { Rule }

// Each rule is as it was, but for its numbers.
pub spec fn are_renumbered(before: [Rule], after: [Rule]) -> Bool {
  before.size == after.size and every i, rule in after {
    rule == Rule { ..before[i], numbers: rule.numbers } and rule.numbers.is_writable()
  }
}

// A rule with no spans loses its line.
pub spec fn written_entries(rules: [Rule]) -> List<SheetEntry> {
  rules.filter(rule => rule.numbers.spans.size > 0).map(entry_of)
}

// `before` are the text's rules, and `after` has what becomes of each. Comments and indents stay.
pub fn rewrite(text: Str, before: [Rule], after: [Rule]) -> Text {
  require before.size == after.size

  // The new text can be read in full, and says just what the new rules do.
  claim if are_read_from(before, text) and are_renumbered(before, after) {
    carries(reading_of(result.parts('\n')), reading_of(text.parts('\n')), after)
  }

  var lines = List<Text>(), next = 0
  spec source = text.parts('\n')
  spec is_fit = are_read_from(before, text) and are_renumbered(before, after)
  for index, line in text.split('\n').list() {
    invariant 0 <= next <= after.size
    invariant if is_fit {
      next == reading_of(source[..index]).entries.size
        and are_written(lines, reading_of(source[..index]), after[..next])
    }

    spec (reading, kind) = (reading_of(source[..index]), kind_of(line.cut('#').0))
    spec earlier = lines
    has_rule = next < before.size and before[next].line == index + 1
    prove if is_fit {
      reading_of(source[..index + 1]) == reading.after(kind, index + 1)
        and not line.has('\n')
        and reading.after(kind, index + 1).faults.size == 0
        and has_rule == (kind is :ranges(_, _))
        and if has_rule {
          reading.after(kind, index + 1).entries == reading.entries + [entry_of(before[next])]
        }
    } by {
      finds_its_rule(text, before, index)
    }

    if has_rule {
      written: Text? = if after[next] == before[next] {
        line
      } else {
        respell(line, after[next].numbers)
      }

      if written is some(kept) { lines.push(kept) }
      prove if is_fit {
        are_written(lines, reading.after(kind, index + 1), after[..next + 1])
      } by {
        prove after[..next + 1] == after[..next] + [after[next]]
        prove is_respelled(written, line, after[next].numbers)
        adds_a_rule(
          earlier,
          reading,
          after[..next],
          line,
          index + 1,
          before[next],
          after[next],
          written,
        )
      }

      next += 1
    } else {
      lines.push(line)
      prove if is_fit {
        are_written(lines, reading.after(kind, index + 1), after[..next])
      }
    }
  }

  prove if is_fit {
    reading_of(lines.join("\n").parts('\n')) == reading_of(lines)
  } by {
    lines_split_back(lines)
  }

  lines.join("\n")
}

// The new reading has no fault, the old one's headings, and these rules.
pub spec fn carries(new: Reading, was: Reading, rules: [Rule]) -> Bool {
  new.faults.size == 0
    and new.entries == written_entries(rules)
    and new.headings == was.headings
    and new.district == was.district
}

// The line that takes an old one's place has these numbers, or is blank or gone if there are none.
pub spec fn is_respelled(written: List<u8>?, line: [u8], numbers: Numbers) -> Bool {
  :ranges(name, _) = kind_of(line.cut('#').0) else return false
  kept = written else return numbers.spans.size == 0
  clauses = Clauses { spans: numbers.spans, exceptions: numbers.exceptions }
  not kept.has('\n')
    and kind_of(kept.cut('#').0)
      == if numbers.spans.size == 0 { LineKind.blank } else { :ranges(name, clauses) }
}

fn respell(line: Str, numbers: Numbers) -> Text? {
  spec is_fit =
    kind_of(line.cut('#').0) is :ranges(_, _) and not line.has('\n') and numbers.is_writable()
  claim if is_fit { is_respelled(result, line, numbers) }

  (said, comment) = line.cut('#')
  if numbers.spans.is_empty() {
    words = try comment
    indent = said[..said.size - said.trim_start().size]
    proof indent_is_blank(indent)
    return "{indent}#{words}"
  }

  (street, label) = (said.cut(',').0, numbers.label())
  spec padding: [u8] = if comment is none { "" } else { "  " }
  spec renumbered = street.bytes + ", " + label + padding
  spec clauses = Clauses { spans: numbers.spans, exceptions: numbers.exceptions }
  prove if is_fit { is_renumbered(renumbered, said, clauses) } by {
    renumbered_line_reads(said, label, padding, clauses)
  }

  prove if is_fit { not renumbered.has('#') and not renumbered.has('\n') }
  if comment is some(words) { "{street}, {label}  #{words}" } else { "{street}, {label}" }
}

// The text has a heading for the rule's district, and a line can say the rest of it.
pub spec fn can_add(rule: Rule, text: [u8]) -> Bool {
  reading_of(text.parts('\n')).headings.has(rule.district)
    and is_street_name(rule.street_name)
    and rule.street == key_for(rule.street_name)
    and rule.numbers.is_writable()
    and rule.numbers.spans.size > 0
}

// Gives the rule a new line, after the last one of its district.
pub fn add_rule(text: Str, rule: Rule) -> Text {
  claim if can_add(rule, text) {
    (was, new) = (reading_of(text.parts('\n')), reading_of(result.parts('\n')))
    new.faults.size == was.faults.size
      and is_permutation(new.entries, was.entries + [entry_of(rule)])
  }

  at = Sheet.read(text).last_line_of(rule.district)
  label = rule.numbers.label()
  line = "{rule.street_name}, {label}"
  var lines = text.split('\n').list()
  lines.insert(at, line)
  spec (source, entry) = (text.parts('\n'), entry_of(rule))
  prove if can_add(rule, text) {
    (was, new) = (reading_of(source), reading_of(lines.join("\n").parts('\n')))
    new.faults.size == was.faults.size and is_permutation(new.entries, was.entries + [entry])
  } by {
    // The line goes where its district's heading still holds.
    prove is_under(rule.district, source, at)
    new_line_reads(rule.street_name, label, entry.clauses)
    inserted_line_reads(source, at, line, entry)
  }

  lines.join("\n")
}
