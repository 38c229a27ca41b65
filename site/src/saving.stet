// Holds this tab's texts, and keeps them in step with the browser's storage, which other tabs
// write to as well.
import json
import storage
import ./history
import ./rules/copies { Copies }
import ./three_texts { Document, Texts, example_town, no_texts }

const storage_key = "street-ranges"

// The slot only reads. If it saved too, it would stop following other tabs once a save had failed.
live store = storage.slot(storage_key, example_town)
live stored: Texts? = if @store.is_unreadable { none } else { @store.value }
var copies = Copies(@stored, no_texts)

task follow_other_tabs {
  restart on @stored

  look_again()
}

pub fn shown_texts() -> Texts { @copies.shown }

pub live is_unreadable = @copies.saved is none
pub live is_unsaved = @copies.is_unsaved()

// What another tab has saved, while the clerk has yet to choose between that and this tab's texts.
pub live rival_texts: Texts? = if @copies.has_clash() { @copies.saved } else { none }

// A tab that was asleep can have missed a write, so this looks again.
pub fn can_read_saved() -> Bool {
  look_again()
  not @is_unreadable
}

pub fn has_missed_a_save() -> Bool {
  @store.read_again()
  @stored != @copies.saved
}

// Undo would erase what another tab has saved, so a change from outside ends the history.
fn look_again() {
  if not has_missed_a_save() { return }
  @copies.hear(@stored)
  history.clear()
}

// A missed change to another text can be taken in. One to this text clashes with typing in it.
pub fn catch_up_around(target: Document) {
  if has_missed_a_save() and @stored?.of(target) == @copies.shown.of(target) { look_again() }
}

pub fn show_and_save(texts: Texts) {
  @copies.show(texts)
  save()
}

pub fn save() {
  if not can_read_saved() or not @copies.may_save() { return }
  if write(@copies.shown) { @copies.hear(shown_texts()) }
}

fn write(texts: Texts) -> Bool { Storage.set(:local, storage_key, json.encode(texts)) }

pub fn save_over(theirs: Texts) {
  @copies.let_go(theirs)
  save()
}

pub fn take_saved() {
  look_again()
  @copies.take_saved()
  history.clear()
}

pub fn saved_data() -> Text? { Storage.get(:local, storage_key) }

pub fn erase_unreadable() {
  // Another tab may have started over already, and have new work.
  if can_read_saved() { return }

  // It's removed first, since there may be no room to save anything.
  if not Storage.set(:local, storage_key, none) { return }
  take_saved()
  show_and_save(no_texts)
}
