// The editor's line numbers, which take their district's color so that they match the strips' bars.
import ../cursor
import ../workspace
import ./colors { hue_of }

pub view Margin() {
  live line_count = workspace.text.count("\n") + 1
  live faulty = Set.of(workspace.faults.map(fault => Int(fault.line)))
  live owners = if workspace.document is :ranges(_) {
    Map.of(workspace.sheet.rules, rule => (rule.line, rule.district))
  } else {
    Map<Int, Text>()
  }

  <div
    id={cursor.margin_id}
    class="margin"
    style.--digits={"{@line_count}".size}
    aria-hidden="true"
  >
    for line in 1..=@line_count row_height 20 {
      <div
        id="line-{line}"
        class="line"
        class.current={cursor.line == line}
        class.owned={@owners.has(line)}
        class.faulty={@faulty.has(line)}
        style.--hue={@owners.get(line).map(district => hue_of(district))}
      >
        <span>"{line}"</span>
      </div>
    }
  </div>
}
