// How many addresses have changed since the agreed version.
import locale
import ../agreed
import ../comparison
import ./parts { DocumentLink }

pub view ChangeCount() {
  day = agreed.version?.date else return
  since = "since the version agreed on {locale.date(day)}"

  <p class="change-count">
    if comparison.unreadable_line is some((document, line)) {
      <DocumentLink document={document} line={line}/>
      " has to be mended, to see what's changed {since}."
    } else if comparison.count == 0 {
      <strong>"No changes"</strong>" {since}."
    } else {
      <strong>{comparison.count.with_noun("change", "changes")}</strong>" {since}."
    }
  </p>
}
