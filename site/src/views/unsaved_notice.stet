// Says that the clerk's changes aren't saved, for as long as that's so.
import ../workspace

pub view UnsavedNotice() {
  if not workspace.is_unsaved { return }

  <div class="unsaved">
    <p role="alert">
      <strong>"Your changes couldn't be saved."</strong>
      " The browser's storage is full or blocked. Download the texts, or make room."
    </p>
    <button class="small" on.click={workspace.save_again()}>"Try again"</button>
  </div>
}

// In a narrow window the notice scrolls away with the page, so this stays in sight.
pub view UnsavedReminder() {
  if workspace.is_unsaved { <p class="unsaved brief">"Not saved. See the top of the page."</p> }
}
