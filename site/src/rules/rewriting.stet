// Writes changed rules back into the text that they came from, and leaves the rest of it alone.
import ./register { Register }
import ./sheet { Sheet }
import ./verdict { Rule }

pub table Refusal       | message: Str {
  unreadable_ranges     | "Mend the lines that can't be read first, since there's no telling what they claim."
  unreadable_addresses  | "Mend the known addresses that can't be read first, or one might change district."
  would_move_an_address | "That would have moved another address, so nothing has been changed."
}

// Nobody knows what an unreadable line was meant to say, so no change is safe beside one.
pub fn read_in_full(text: Str, register: Register) -> Sheet {
  sheet = Sheet.read(text)
  if not sheet.faults.is_empty() { fail Refusal.unreadable_ranges }
  if not register.faults.is_empty() { fail Refusal.unreadable_addresses }
  sheet
}

// A rule with no spans loses its line. Comments and indents stay.
pub fn rewrite(text: Str, changed: [Rule]) -> Text {
  by_line = Map.of(changed, rule => (rule.line, rule))
  var lines = List<Text>()
  for index, line in text.split('\n').list() {
    if by_line.get(index + 1) is some(rule) {
      if respell(line, rule) is some(respelled) { lines.push(respelled) }
    } else {
      lines.push(line)
    }
  }

  lines.join("\n")
}

fn respell(line: Str, rule: Rule) -> Text? {
  indent = line[..line.size - line.trim_start().size]
  comment = line.cut('#').1
  if rule.numbers.spans.is_empty() { return "{indent}#{try comment}" }
  if comment is some(words) { "{indent}{rule.label()}  #{words}" } else { "{indent}{rule.label()}" }
}

// The rules in `after` that differ from the ones in the same places in `before`.
pub fn changes(before: [Rule], after: [Rule]) -> List<Rule> {
  require before.size == after.size

  var changed = List<Rule>()
  for i, rule in after {
    if rule != before[i] { changed.push(rule) }
  }

  changed
}

pub fn insert_line(text: Str, after: Int, line: Str) -> Text {
  var lines = text.split('\n').list()
  lines.insert(after, line)
  lines.join("\n")
}
