// Says that the clerk's changes aren't saved, and how to go on, for as long as that's so.
import widgets/dialog
import widgets/toasts
import ../files
import ../saving
import ./damage_notice

pub view UnsavedNotice() {
  if not saving.is_unsaved { return }

  <div class="unsaved">
    <p role="alert"><strong>"Your changes couldn't be saved."</strong>" {advice()}"</p>
    if damage_notice.is_needed {
      <button class="small" on.click={files.download_all_texts()}>
        "Download this tab's texts"
      </button>
    } else if saving.rival_texts is not none {
      <button class="small" on.click={ask_to_keep_own()}>"Keep this tab's texts"</button>
      <button class="small" on.click={ask_to_take_saved()}>"Use the other tab's texts"</button>
    } else {
      <button class="small" on.click={saving.save()}>"Try again"</button>
    }
  </div>
}

fn advice() -> Str {
  if damage_notice.is_needed { return "Download them before you start over." }
  if saving.rival_texts is not none {
    return "Another tab has changed the saved texts. Download what you need, and choose which to keep."
  }

  "The browser's storage is full or blocked. Download the texts, or make room."
}

action ask_to_keep_own() {
  skip if running

  theirs = copy saving.rival_texts else return
  is_sure = await dialog.confirm(
    "Erase the other tab's changes?",
    detail: "All three texts will be saved as they are here. Undo can't bring the other tab's work back.",
    accept: "Erase and save these",
    is_destructive: true,
  )

  if not is_sure { return }
  saving.save_over(theirs)
  if saving.rival_texts is not none {
    toasts.show("The other tab has saved again since, so nothing was erased.", kind: :warning)
  }
}

action ask_to_take_saved() {
  skip if running

  is_sure = await dialog.confirm(
    "Drop this tab's unsaved changes?",
    detail: "You'll get all three texts as the other tab saved them. Undo can't bring your changes back.",
    accept: "Drop them",
    is_destructive: true,
  )

  if is_sure { saving.take_saved() }
}

// In a narrow window the notice scrolls away with the page, so this stays in sight.
pub view UnsavedReminder() {
  if saving.is_unsaved {
    <p class="unsaved brief">"Not saved. See the top of the page."</p>
  }
}
