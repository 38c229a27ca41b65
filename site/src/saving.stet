// Holds this tab's texts, and keeps them in step with the browser's storage, which other tabs
// write to as well.
import json
import storage
import ./history
import ./rules/copies { Copies }
import ./three_texts { Document, Texts, example_town, no_texts }

const storage_key = "street-ranges"

// The slot only reads. If it saved too, it would stop following other tabs once a save had failed.
live slot = storage.slot(storage_key, example_town)

// The page goes by this alone, for what's shown and for what's saved. The slot only feeds it.
var copies = Copies(texts_in_slot(), no_texts)

task follow_other_tabs {
  restart on texts_in_slot()

  catch_up()
}

pub fn shown_texts() -> Texts { @copies.shown }

pub live is_unreadable = @copies.saved is none
pub live is_unsaved = @copies.is_unsaved()

// What another tab has saved, while the clerk has yet to choose between that and this tab's texts.
pub live rival_texts: Texts? = if @copies.has_clash() { @copies.saved } else { none }

pub type Finding = nothing_new | new_texts | damage

// Takes in whatever another tab has saved. That can replace the shown texts, and it ends Undo,
// which would erase the other tab's work. A tab that was asleep can have missed a save, so this
// comes before every edit.
pub fn catch_up() -> ignorable Finding {
  found = read_storage()
  is_new = found != @copies.saved
  if is_new {
    @copies.hear(found)
    history.clear()
  }

  if found is none { :damage } else if is_new { :new_texts } else { :nothing_new }
}

// Typing is never dropped, so a missed change to its own text is left for the save to clash with.
pub fn catch_up_for_typing(target: Document) {
  if read_storage()?.of(target) == @copies.shown.of(target) { catch_up() }
}

// What the browser holds at this moment, or none if that can't be read.
fn read_storage() -> Texts? {
  @slot.read_again()
  texts_in_slot()
}

fn texts_in_slot() -> Texts? {
  if @slot.is_unreadable { none } else { @slot.value }
}

pub fn show_and_save(texts: Texts) {
  @copies.show(texts)
  save()
}

pub fn save() {
  if catch_up() == :damage or not @copies.may_save() { return }
  if write(@copies.shown) { @copies.hear(shown_texts()) }
}

fn write(texts: Texts) -> Bool { Storage.set(:local, storage_key, json.encode(texts)) }

pub fn save_over(theirs: Texts) {
  @copies.let_go(theirs)
  save()
}

pub fn take_saved() {
  catch_up()
  @copies.take_saved()
  history.clear()
}

pub fn saved_data() -> Text? { Storage.get(:local, storage_key) }

pub fn erase_unreadable() {
  // Another tab may have started over already, and have new work.
  if catch_up() != :damage { return }

  // It's removed first, since there may be no room to save anything.
  if not Storage.set(:local, storage_key, none) { return }
  take_saved()
  show_and_save(no_texts)
}
