// The agreed version of the texts. It's saved apart from them, so no edit or Undo can reach it.
import json { Json }
import locale
import storage
import time
import widgets/dialog
import widgets/toasts
import ./edits
import ./saving
import ./three_texts { Texts }

pub data Version { texts: Texts, date: time.Date }
pub Version is Json { is_saved = true }

const storage_key = "street-ranges-agreed"

// A slot would go on showing a version that it had failed to save, so this is only what's stored.
var saved = saved_data()
live other_tabs = storage.watch(storage_key, on.outside_change: look_again())

pub live version: Version? = if @saved is some(stored) { read_version(stored) } else { none }
pub live is_unreadable = @saved is not none and @version is none

// No version is agreed with an unreadable line, so one that has any is damaged.
fn read_version(stored: Str) -> Version? {
  found = try json.try_decode<Version>(stored)
  if found.texts.first_fault() is none { found } else { none }
}

pub action mark() {
  skip if running

  if not can_agree() { return }
  if not is_first() {
    // Another tab can change the texts while the question is open.
    if not await agrees_to_replace() or not can_agree() { return }
  }

  now = Clock.now()
  date = locale.local_date(now) else time.date(now)
  if save(json.encode(Version { texts: saving.shown_texts(), date })) {
    toasts.show("Marked as agreed.", kind: :success)
  } else {
    toasts.show(
      "The browser couldn't save the agreed version, so nothing has changed.",
      kind: :error,
    )
  }
}

// If a line is in the way, this names it.
fn can_agree() -> Bool {
  if not can_read_saved() { return false }
  (document, line) = saving.shown_texts().first_fault() else return true
  toasts.show(
    "{document.title()}, line {line} can't be read, so nothing was marked as agreed.",
    kind: :warning,
  )
  false
}

fn is_first() -> Bool { @saved is none }

fn agrees_to_replace() -> Bool {
  await dialog.confirm(
    "Replace the agreed version?",
    detail: "Changes will be counted from the texts as they are now. Undo can't bring the old version back.",
    accept: "Replace",
    is_destructive: true,
  )
}

pub fn go_back() {
  if not edits.may_rewrite() or not can_read_saved() { return }
  texts = copy @version?.texts else return
  if texts == saving.shown_texts() { return toasts.show("The texts are already as agreed.") }
  if not edits.go_back_to(texts) { return }
  toasts.show("Went back to the agreed version. Undo brings back what was there.")
}

pub action forget() {
  skip if running

  if not await agrees_to_forget() or not can_read_saved() { return }
  if not save(none) {
    toasts.show("The browser couldn't forget the agreed version.", kind: :error)
  }
}

fn agrees_to_forget() -> Bool {
  await dialog.confirm(
    "Forget the agreed version?",
    detail: "The texts stay as they are. Undo can't bring the agreed version back.",
    accept: "Forget",
    is_destructive: true,
  )
}

// A tab that was asleep can have missed a write, so this looks again.
fn can_read_saved() -> Bool {
  look_again()
  saving.can_read_saved() and not @is_unreadable
}

pub fn saved_data() -> Text? { Storage.get(:local, storage_key) }

pub fn erase_unreadable() {
  // Another tab may have erased it already, and agreed a new version.
  look_again()
  if @is_unreadable { _ = save(none) }
}

fn look_again() { @saved = saved_data() }

fn save(stored: Str?) -> Bool {
  is_saved = Storage.set(:local, storage_key, stored)
  look_again()
  is_saved
}
