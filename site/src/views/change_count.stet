// How many addresses have changed since the agreed version.
import locale
import ../agreed
import ../comparison
import ../workspace
import ./change_list { ChangeList }
import ./parts { DocumentLink }

pub view ChangeCount() {
  day = agreed.version?.date else return
  since = "since the version agreed on {locale.date(day)}"

  <div class="change-count">
    if workspace.unreadable_lines.first() is some(line) {
      <DocumentLink to={line}/>
      " has to be mended, to see what's changed {since}."
    } else if comparison.count == 0 {
      <strong class="total">"No changes"</strong>" {since}."
    } else {
      <Opener since={since}/>
    }
  </div>
}

// The list goes with the number, so it can't stay open once there are no changes to show.
view Opener(since: Str) {
  var is_open = false

  <button class="small" aria-haspopup="dialog" on.click={@is_open = true}>
    <span class="change-mark"></span>
    <strong class="total">{comparison.count.with_noun("change", "changes")}</strong>
  </button>
  " {since}."
  if @is_open { <ChangeList since={since} on.close={@is_open = false}/> }
}
