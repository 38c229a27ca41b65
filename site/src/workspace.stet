// The three texts that the clerk edits, which are saved in the browser, and all that follows from
// them. Other files can change them only by calling the functions here.
import json { Json }
import storage
import extra/undo { History }
import widgets/toasts
import ./rules/copies { Copies }
import ./rules/register { Register }
import ./rules/sheet { Sheet }
import ./rules/survey { Tally, survey_all }
import ./three_texts { Document, Scheme, Texts, documents, example_town, no_texts }

const storage_key = "street-ranges"

// The slot only reads. If it saved too, it would stop following other tabs once a save had failed.
live store = storage.slot(storage_key, example_town)
live stored: Texts? = if @store.is_unreadable { none } else { @store.value }
var copies = Copies(@stored, no_texts)

task follow_other_tabs {
  restart on @stored

  look_again()
}

pub live is_unreadable = @copies.saved is none
pub live is_unsaved = @copies.is_unsaved()

// What another tab has saved, while the clerk has yet to choose between that and this tab's texts.
pub live rival_texts: Texts? = if @copies.has_clash() { @copies.saved } else { none }

var history = History<Texts>.new(max_steps: 200)

// Keys that follow each other this closely, in one text, are a single step to undo.
const typing_pause = 2s
var last_typed: (Document, Moment)? = none

// The kind of district that the strips show, and the text that's in the editor.
pub var scheme = Scheme.postal
pub var document = Document.ranges(:postal)

pub live text: Text = @copies.shown.of(@document)
pub live ranges_text: Text = @copies.shown.of(:ranges(@scheme))
live addresses_text = @copies.shown.addresses

pub live register = Register.read(@addresses_text)
pub live sheet = Sheet.read(@ranges_text)
pub live districts = @sheet.districts()
pub live surveys = survey_all(@register, @sheet.rules)
pub live tally = Tally.of(@surveys)

pub live faults = if @document is :addresses { @register.faults } else { @sheet.faults }

pub fn all_texts() -> Texts { @copies.shown }

pub fn sheet_of(its_scheme: Scheme) -> Sheet { Sheet.read(@copies.shown.of(:ranges(its_scheme))) }

pub fn open(chosen: Document) {
  @document = chosen
  if chosen is :ranges(its_scheme) { @scheme = its_scheme }
}

pub fn type_into(target: Document, typed: Str) {
  // A missed change to another text can be taken in first. One to this text clashes with the
  // typing.
  if has_missed_a_save() and @stored?.of(target) == @copies.shown.of(target) { look_again() }

  now = Clock.now()
  continues = @last_typed is some(last) and last.0 == target and now - last.1 < typing_pause
  if not continues { @history.record(@copies.shown) }
  @last_typed = (target, now)
  change_text(target, typed)
}

// Changes a whole text as one step, and shows it. Returns false if it may not.
pub fn replace_text(target: Document, replacement: Str) -> Bool {
  if not may_rewrite() { return false }
  if replacement != @copies.shown.of(target) { begin_step() }
  open(target)
  change_text(target, replacement)
  true
}

pub type Start = empty | example

pub fn start_over(start: Start) {
  if not may_rewrite() { return }
  begin_step()
  change_texts(if start == :example { example_town } else { no_texts })
}

// Changes all three texts as one step. Returns false if it may not.
pub fn go_back_to(earlier: Texts) -> Bool {
  if not may_rewrite() { return false }
  begin_step()
  restore(earlier)
  true
}

// Nothing but typing changes texts that are behind the saved ones. If they are, this says so.
pub fn may_rewrite() -> Bool {
  was_behind = has_missed_a_save()
  if not can_read_saved() { return false }
  if not was_behind and not @copies.has_clash() { return true }
  next = if @copies.has_clash() { "Choose which to keep first." } else { "They're shown now." }
  toasts.show(
    "Another tab has changed the saved texts, so that wasn't done. {next}",
    kind: :warning,
  )
  false
}

fn begin_step() {
  @history.record(@copies.shown)
  @last_typed = none
}

pub live can_undo = @history.can_undo()
pub live can_redo = @history.can_redo()

pub fn undo() {
  var texts = all_texts()
  if may_rewrite() and @history.undo(edit texts) { restore(texts) }
}

pub fn redo() {
  var texts = all_texts()
  if may_rewrite() and @history.redo(edit texts) { restore(texts) }
}

// Opens a text that changes, so that nothing is undone out of sight.
fn restore(texts: Texts) {
  changed = documents.filter(it => texts.of(it) != @copies.shown.of(it))
  if not changed.has(@document) and changed.first() is some(first) { open(first) }
  change_texts(texts)
  @last_typed = none
}

fn forget_history() {
  @history.clear()
  @last_typed = none
}

fn change_text(target: Document, replacement: Str) {
  var texts = all_texts()
  texts.of(target) = replacement
  change_texts(texts)
}

fn change_texts(texts: Texts) {
  @copies.show(texts)
  save()
}

pub fn save() {
  if not can_read_saved() or not @copies.may_save() { return }
  if write(@copies.shown) { @copies.hear(all_texts()) }
}

fn write(texts: Texts) -> Bool { Storage.set(:local, storage_key, json.encode(texts)) }

pub fn save_over(theirs: Texts) {
  @copies.let_go(theirs)
  save()
}

pub fn take_saved() {
  look_again()
  @copies.take_saved()
  forget_history()
}

// A tab that was asleep can have missed a write, so this looks again.
pub fn can_read_saved() -> Bool {
  look_again()
  not @is_unreadable
}

fn has_missed_a_save() -> Bool {
  @store.read_again()
  @stored != @copies.saved
}

// Undo would erase what another tab has saved, so a change from outside ends the history.
fn look_again() {
  if not has_missed_a_save() { return }
  @copies.hear(@stored)
  forget_history()
}

pub fn saved_data() -> Text? { Storage.get(:local, storage_key) }

pub fn erase_unreadable() {
  // Another tab may have started over already, and have new work.
  if can_read_saved() { return }

  // It's removed first, since there may be no room to save anything.
  if not Storage.set(:local, storage_key, none) { return }
  take_saved()
  change_texts(no_texts)
}
