// Takes the place of the whole page while what the browser has saved can't be read.
import icons { Icon }
import widgets/dialog
import ../files
import ../workspace

pub view DamageNotice() {
  <main class="flow narrow">
    <div class="stack" role="alert">
      <h1>"The saved texts couldn't be read"</h1>
      <p>
        "What this browser saved for Street Ranges is damaged, and has been left as it is. "
        "Download it first, since your lines may still be found in it with a text editor."
      </p>
    </div>
    <div class="row">
      <button class="primary" on.click={files.download_saved_data()}>
        <Icon name={icons.download}/>"Download the saved data"
      </button>
      <button on.click={ask_to_erase()}>"Start over"</button>
    </div>
  </main>
}

action ask_to_erase() {
  skip if running

  if await agrees_to_erase() { workspace.erase_unreadable() }
}

fn agrees_to_erase() -> Bool {
  await dialog.confirm(
    "Erase the saved data?",
    detail: "You'll start with three empty texts, and Undo can't bring the data back.",
    accept: "Erase and start over",
    is_destructive: true,
  )
}
