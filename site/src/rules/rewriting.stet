// Writes changed rules back into the text that they came from, and leaves the rest of it alone.
import ./verdict { Rule }

// A rule with no spans loses its line. Comments and indents stay.
pub fn rewrite(text: Str, changed: [Rule]) -> Text {
  by_line = Map.of(changed, rule => (rule.line, rule))
  var lines = List<Text>()
  for index, line in text.split('\n').list() {
    if by_line.get(index + 1) is some(rule) {
      if respell(line, rule) is some(respelled) { lines.push(respelled) }
    } else {
      lines.push(line)
    }
  }

  lines.join("\n")
}

fn respell(line: Str, rule: Rule) -> Text? {
  indent = line[..line.size - line.trim_start().size]
  comment = line.cut('#').1
  if rule.numbers.spans.is_empty() { return "{indent}#{try comment}" }
  if comment is some(words) { "{indent}{rule.label()}  #{words}" } else { "{indent}{rule.label()}" }
}

// The rules in `after` that differ from the ones in the same places in `before`.
pub fn changes(before: [Rule], after: [Rule]) -> List<Rule> {
  require before.size == after.size

  var changed = List<Rule>()
  for i, rule in after {
    if rule != before[i] { changed.push(rule) }
  }

  changed
}
