// The three texts that the clerk edits, which are saved in the browser, and all that follows from
// them. Other files can change them only by calling the functions here.
import json { Json }
import storage
import extra/undo { History }
import ./example
import ./rules/register { Register }
import ./rules/sheet { Sheet }
import ./rules/survey { Tally, survey_all }

// An address has one district of each kind, so the two kinds never overlap each other.
pub table Scheme | title: Str {
  postal         | "Postal"
  service        | "Service"
}

pub type Document = ranges(Scheme) | addresses

pub const documents = [Document.ranges(:postal), :ranges(:service), :addresses]

pub fn Document.title(self) -> Str {
  match self {
    :ranges(its_scheme) => its_scheme.title
    :addresses => "Known addresses"
  }
}

pub data Texts { postal: Text, service: Text, addresses: Text }
pub Texts is Json

const example_town = Texts {
  postal: example.postal,
  service: example.service,
  addresses: example.addresses,
}

const no_texts = Texts { postal: "", service: "", addresses: "" }

pub fn Texts.of(self, document: Document) -> edit Text {
  match document {
    :ranges(:postal) => @postal
    :ranges(:service) => @service
    :addresses => @addresses
  }
}

// The first line that can't be read, in any of the three.
pub fn Texts.first_fault(self) -> (Document, Int)? {
  for it in documents {
    source = @of(it)
    found = if it is :addresses { Register.read(source).faults } else { Sheet.read(source).faults }
    if found.first() is some(fault) { return (it, fault.line) }
  }

  none
}

const storage_key = "street-ranges"

// Undo would erase what another tab has saved, so a change from outside ends the history.
live store =
  storage.slot(storage_key, example_town, shows_notice: false, on.outside_change: forget_history())

// While this is true, the texts here are the example town's and not the clerk's.
pub live is_unreadable = @store.is_unreadable
pub live is_unsaved = @store.has_failed

var history = History<Texts>.new(max_steps: 200)

// Keys that follow each other this closely, in one text, are a single step to undo.
const typing_pause = 2s
var last_typed: (Document, Moment)? = none

// The kind of district that the strips show, and the text that's in the editor.
pub var scheme = Scheme.postal
pub var document = Document.ranges(:postal)

pub live text: Text = @store.value.of(@document)
pub live ranges_text: Text = @store.value.of(:ranges(@scheme))
live addresses_text = @store.value.addresses

pub live register = Register.read(@addresses_text)
pub live sheet = Sheet.read(@ranges_text)
pub live districts = @sheet.districts()
pub live surveys = survey_all(@register, @sheet.rules)
pub live tally = Tally.of(@surveys)

pub live faults = if @document is :addresses { @register.faults } else { @sheet.faults }

pub fn all_texts() -> Texts { @store.value }

pub fn sheet_of(its_scheme: Scheme) -> Sheet { Sheet.read(@store.value.of(:ranges(its_scheme))) }

pub fn open(chosen: Document) {
  @document = chosen
  if chosen is :ranges(its_scheme) { @scheme = its_scheme }
}

pub fn type_into(target: Document, typed: Str) {
  now = Clock.now()
  continues = @last_typed is some(last) and last.0 == target and now - last.1 < typing_pause
  if not continues { @history.record(@store.value) }
  @last_typed = (target, now)
  _ = save_text(target, typed)
}

// Changes a whole text as one step, and shows it. Returns false if the saved data can't be read.
pub fn replace_text(target: Document, replacement: Str) -> Bool {
  if replacement != @store.value.of(target) { begin_step() }
  open(target)
  save_text(target, replacement)
}

pub type Start = empty | example

pub fn start_over(start: Start) {
  begin_step()
  save_texts(if start == :example { example_town } else { no_texts })
}

// Changes all three texts as one step. Returns false if the saved data can't be read.
pub fn go_back_to(earlier: Texts) -> Bool {
  if not can_read_saved() { return false }
  begin_step()
  restore(earlier)
  true
}

fn begin_step() {
  @history.record(@store.value)
  @last_typed = none
}

pub live can_undo = @history.can_undo()
pub live can_redo = @history.can_redo()

pub fn undo() {
  var texts = copy @store.value
  if @history.undo(edit texts) { restore(texts) }
}

pub fn redo() {
  var texts = copy @store.value
  if @history.redo(edit texts) { restore(texts) }
}

// Opens a text that changes, so that nothing is undone out of sight.
fn restore(texts: Texts) {
  changed = documents.filter(it => texts.of(it) != @store.value.of(it))
  if not changed.has(@document) and changed.first() is some(first) { open(first) }
  save_texts(texts)
  @last_typed = none
}

fn forget_history() {
  @history.clear()
  @last_typed = none
}

fn save_text(target: Document, replacement: Str) -> Bool {
  if not can_read_saved() { return false }
  @store.change(texts => texts.of(target) = replacement)
  true
}

pub fn save_again() { save_texts(all_texts()) }

fn save_texts(texts: Texts) {
  if can_read_saved() { @store.set(texts) }
}

// A tab that was asleep can have missed a write, so this looks again.
pub fn can_read_saved() -> Bool {
  @store.read_again()
  not @store.is_unreadable
}

pub fn saved_data() -> Text? { Storage.get(:local, storage_key) }

pub fn erase_unreadable() {
  // Another tab may have started over already, and have new work.
  if can_read_saved() { return }

  // The slot would keep a copy of what it replaces, which could leave no room for the new texts.
  _ = Storage.set(:local, storage_key, none)
  @store.set(no_texts)
  forget_history()
}
