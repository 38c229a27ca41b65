// How to write the lines, and the keys.
import widgets/dialog
import widgets/shortcuts
import ../commands
import ../rules/changes { ChangeKind }

const range_examples: List<(Text, Text)> = [
  ("[Riverside]", "Starts a district. The lines under it are its own."),
  ("Mill Road, 1 to 20", "Both sides. That has 10A, but not 20A, which comes after 20."),
  ("Mill Road, odd 1 to 47A, except 13", "One side, without 13. It still has 13A."),
  ("Mill Road, 5, 9B, even 30 to end", "Single houses and ranges can share a line."),
  ("Mill Road, all, except even 2 to 8", "A whole street is all, and a whole side is odd or even."),
  ("# checked in May", "A comment, to the end of the line."),
]

const address_examples: List<(Text, Text)> = [
  (
    "Mill Road, 1 to 48, 10A, except 31",
    "The plain numbers from 1 to 48 but for 31, and also 10A.",
  ),
  ("2A Pippin Close", "One address, so you can paste a list of them."),
]

const refused_examples: List<(Text, Text)> = [
  (
    "Mill Road, 1 to 47, odd",
    "Write odd 1 to 47. Beside a whole side, a range has to name its own side. The clauses after "
      + "except are a list of their own.",
  ),
  (
    "Mill Road, odd and even 1 to 20",
    "Give each side its numbers. If the whole odd side is meant, put a comma after it.",
  ),
  (
    "Mill Road, 1 to 1,200",
    "Write 1200, or 1, 200 for two houses. A comma can't come between a digit and exactly three "
      + "more, in the known addresses either.",
  ),
]

table meaning_of(kind: ChangeKind) -> Str {
  :new       => "It's known only now."
  :removed   => "It's known only in the agreed version."
  :moved     => "It went from one district to another. A renamed district is another district."
  :settled   => "It went from a gap or an overlap to one district."
  :unsettled => "Its districts changed, and it's now a gap or an overlap."
}

pub view Help(on.close) {
  <dialog.Dialog class="help" aria-labelledby="help-title" on.close={on.close()}>
    <h2 id="help-title" tabindex="-1" autofocus>"How to write the lines"</h2>
    <h3>"Postal and service ranges"</h3>
    <Examples examples={range_examples}/>
    <h3>"Known addresses"</h3>
    <Examples examples={address_examples}/>
    <h3>"Refused, because they could be misread"</h3>
    <Examples examples={refused_examples}/>
    <DistrictList/>
    <AgreedVersion/>
    <h3>"Keys"</h3>
    <p class="muted">
      "The arrow keys walk along a strip. In the editor, press Escape and then Tab to move on."
    </p>
    <shortcuts.Sheet commands={commands.all}/>
    <footer><button on.click={on.close()}>"Close"</button></footer>
  </dialog.Dialog>
}

view DistrictList() {
  <h3>"One district's list"</h3>
  <p>
    "The button beside a district's count downloads its addresses as CSV, with each street's odd "
    "side and then its even side. An address that's claimed twice is in no list until it's "
    "settled, and a warning says so."
  </p>
}

view AgreedVersion() {
  <h3>"Changes since the agreed version"</h3>
  <p>
    "In the More menu, Mark as agreed keeps a copy of all three texts. From there you can also go "
    "back to that version, forget it, or export the changes as CSV."
  </p>
  <p>
    "A known address that has changed gets a diamond, and looking it up says what it was. The "
    "number under the district counts opens a list of them all. None are shown while a line of "
    "the shown ranges or the known addresses can't be read."
  </p>
  <dl class="examples">
    for kind in ChangeKind.all {
      <dt><span class="badge">{kind.label}</span></dt>
      <dd>{meaning_of(kind)}</dd>
    }
  </dl>
}

view Examples(examples: [(Text, Text)]) {
  <dl class="examples">
    for (line, meaning) in examples key line {
      <dt><code>{line}</code></dt>
      <dd>{meaning}</dd>
    }
  </dl>
}
