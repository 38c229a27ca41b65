// Small pieces that several views share.
import ../cursor
import ../three_texts { DocumentLine }
import ../workspace
import ./colors { hue_of }

// Goes to a line of the ranges that the strips show.
pub view LineLink(line: Int) {
  live district = workspace.sheet.rules.first_where(rule => rule.line == line)?.district

  <button
    class="line-link plain"
    class.neutral={@district is none}
    style.--hue={hue_of(@district else "")}
    on.click={cursor.go_to_range(line)}
  >
    "Line {line}"
  </button>
}

// Goes to a line of any text.
pub view DocumentLink(to: DocumentLine) {
  <button class="link" on.click={cursor.go_to(to.document, to.line)}>{to.label()}</button>
}

pub view DistrictName(district: Str) {
  <span class="district" style.--hue={hue_of(district)}>{district}</span>
}
