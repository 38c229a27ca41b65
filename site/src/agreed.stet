// The agreed version of the texts. It's saved apart from them, so no edit or Undo can reach it.
import json { Json }
import locale
import storage
import time
import widgets/dialog
import widgets/toasts
import ./saving
import ./three_texts { Texts }

pub data Version { texts: Texts, date: time.Date }
pub Version is Json { is_saved = true }

const storage_key = "street-ranges-agreed"

// A slot would go on showing a version that it had failed to save, so this is only what's stored.
var saved = saved_data()
live other_tabs = storage.watch(storage_key, on.outside_change: reread())

pub live version: Version? = if @saved is some(stored) { read_version(stored) } else { none }
pub live is_unreadable = @saved is not none and @version is none

// No version is agreed with an unreadable line, so one that has any is damaged.
fn read_version(stored: Str) -> Version? {
  found = try json.try_decode<Version>(stored)
  if found.texts.first_fault() is none { found } else { none }
}

// A tab that was asleep can have missed a write. Unlike the texts, the agreed version never has
// unsaved changes to weigh against it, so reading it again is all that it takes.
pub fn reread() { @saved = saved_data() }

// Returns whether both could be read, since damage to either stops any change to the agreed
// version.
fn reread_with_texts() -> Bool {
  reread()
  saving.catch_up() != :damage and not @is_unreadable
}

pub action mark() {
  skip if running

  if not reread_or_refuse() { return }
  if not is_first() {
    // Another tab can change the texts while the question is open.
    if not await agrees_to_replace() or not reread_or_refuse() { return }
  }

  now = Clock.now()
  date = locale.local_date(now) else time.date(now)
  if save(json.encode(Version { texts: saving.shown_texts(), date })) {
    toasts.show("Marked as agreed.", kind: :success)
  } else {
    toasts.show(
      "The browser couldn't save the agreed version, so nothing has changed.",
      kind: :error,
    )
  }
}

// Marking only goes on if this returns true. If a line is in the way, the clerk is told which.
fn reread_or_refuse() -> Bool {
  if not reread_with_texts() { return false }
  line = saving.shown_texts().first_fault() else return true
  toasts.show("{line.label()} can't be read, so nothing was marked as agreed.", kind: :warning)
  false
}

fn is_first() -> Bool { @saved is none }

fn agrees_to_replace() -> Bool {
  await dialog.confirm(
    "Replace the agreed version?",
    detail: "Changes will be counted from the texts as they are now. Undo can't bring the old version back.",
    accept: "Replace",
    is_destructive: true,
  )
}

pub action forget() {
  skip if running

  if not await agrees_to_forget() or not reread_with_texts() { return }
  if not save(none) {
    toasts.show("The browser couldn't forget the agreed version.", kind: :error)
  }
}

fn agrees_to_forget() -> Bool {
  await dialog.confirm(
    "Forget the agreed version?",
    detail: "The texts stay as they are. Undo can't bring the agreed version back.",
    accept: "Forget",
    is_destructive: true,
  )
}

pub fn saved_data() -> Text? { Storage.get(:local, storage_key) }

pub fn erase_unreadable() {
  // Another tab may have erased it already, and agreed a new version.
  reread()
  if @is_unreadable { _ = save(none) }
}

fn save(stored: Str?) -> Bool {
  is_saved = Storage.set(:local, storage_key, stored)
  reread()
  is_saved
}
