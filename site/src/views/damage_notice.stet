// Takes the place of the whole page while what the browser has saved can't be read.
import icons { Icon }
import widgets/dialog
import ../agreed
import ../files
import ../saving

table Damage | subject: Str                             | outcome: Str {
  texts      | "The saved texts"                        | "You'll start with three empty texts"
  agreed     | "The agreed version"                     | "You'll keep your texts, with no agreed version"
  both       | "The saved texts and the agreed version" | "You'll start with three empty texts and no agreed version"
}

pub live is_needed = saving.is_unreadable or agreed.is_unreadable

live damage: Damage = if not agreed.is_unreadable {
  :texts
} else if saving.is_unreadable {
  :both
} else {
  :agreed
}

pub view DamageNotice() {
  <main class="flow narrow">
    <div class="stack" role="alert">
      <h1>"{@damage.subject} couldn't be read"</h1>
      <p>
        "What this browser saved for Street Ranges is damaged, and has been left as it is. "
        "Download it first, since your lines may still be found in it with a text editor."
        if @damage == :both { " It comes as two files." }
      </p>
    </div>
    <div class="row">
      <button class="primary" on.click={files.download_saved_data()}>
        <Icon name={icons.download}/>"Download the saved data"
      </button>
      <button on.click={ask_to_erase()}>"Start over"</button>
    </div>
  </main>
}

action ask_to_erase() {
  skip if running

  // The answer doesn't cover anything that's damaged while the question is open.
  asked = @damage
  if not await agrees_to_erase(asked) { return }
  if asked != :texts { agreed.erase_unreadable() }
  if asked != :agreed { saving.erase_unreadable() }
}

fn agrees_to_erase(asked: Damage) -> Bool {
  loses_changes = asked != :agreed and saving.is_unsaved
  also = if loses_changes { " This tab's unsaved changes go too." } else { "" }
  await dialog.confirm(
    "Erase the saved data?",
    detail: "{asked.outcome}, and Undo can't bring the data back.{also}",
    accept: "Erase and start over",
    is_destructive: true,
  )
}
