// How to write the lines, and the keys.
import widgets/dialog
import widgets/shortcuts
import ../commands

const range_examples: List<(Text, Text)> = [
  ("[Riverside]", "Starts a district. The lines under it are its own."),
  ("Mill Road, 1 to 20", "Both sides. That has 10A, but not 20A, which comes after 20."),
  ("Mill Road, odd 1 to 47A, except 13", "One side, without 13. It still has 13A."),
  ("Mill Road, 5, 9B, even 30 to end", "Single houses and ranges can share a line."),
  ("Mill Road, all, except even 2 to 8", "A whole street is all, and a whole side is odd or even."),
  ("# checked in May", "A comment, to the end of the line."),
]

const address_examples: List<(Text, Text)> = [
  (
    "Mill Road, 1 to 48, 10A, except 31",
    "The plain numbers from 1 to 48 but for 31, and also 10A.",
  ),
  ("2A Pippin Close", "One address, so you can paste a list of them."),
]

const refused_examples: List<(Text, Text)> = [
  (
    "Mill Road, 1 to 47, odd",
    "Write odd 1 to 47. Beside a whole side, a range has to name its own side. The clauses after "
      + "except are a list of their own.",
  ),
  (
    "Mill Road, odd and even 1 to 20",
    "Give each side its numbers. If the whole odd side is meant, put a comma after it.",
  ),
  (
    "Mill Road, 1 to 1,200",
    "Write 1200, or 1, 200 for two houses. A comma can't come between a digit and exactly three "
      + "more, in the known addresses either.",
  ),
]

pub view Help(on.close) {
  <dialog.Dialog class="help" aria-labelledby="help-title" on.close={on.close()}>
    <h2 id="help-title" tabindex="-1" autofocus>"How to write the lines"</h2>
    <h3>"Postal and service ranges"</h3>
    <Examples examples={range_examples}/>
    <h3>"Known addresses"</h3>
    <Examples examples={address_examples}/>
    <h3>"Refused, because they could be misread"</h3>
    <Examples examples={refused_examples}/>
    <h3>"Keys"</h3>
    <p class="muted">
      "The arrow keys walk along a strip. In the editor, press Escape and then Tab to move on."
    </p>
    <shortcuts.Sheet commands={commands.all}/>
    <footer><button on.click={on.close()}>"Close"</button></footer>
  </dialog.Dialog>
}

view Examples(examples: [(Text, Text)]) {
  <dl class="examples">
    for (line, meaning) in examples key line {
      <dt><code>{line}</code></dt>
      <dd>{meaning}</dd>
    }
  </dl>
}
