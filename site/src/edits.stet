// The ways that the clerk changes the texts, all of which Undo can reverse. Any edit but typing is
// called a rewrite.
import widgets/toasts
import ./agreed
import ./history
import ./saving { shown_texts }
import ./three_texts { Document, Texts, documents }
import ./workspace

pub fn type_into(target: Document, typed: Str) {
  saving.catch_up_for_typing(target)
  history.record_typing(target, shown_texts())
  change_text(target, typed)
}

// Changes a whole text as one step, and shows it. Returns false if that's refused.
pub fn replace_text(target: Document, replacement: Str) -> Bool {
  if not catch_up_or_refuse() { return false }
  if replacement != shown_texts().of(target) { history.record_rewrite(shown_texts()) }
  workspace.open(target)
  change_text(target, replacement)
  true
}

pub fn replace_all(texts: Texts) {
  if not catch_up_or_refuse() { return }
  history.record_rewrite(shown_texts())
  saving.show_and_save(texts)
}

pub fn go_back_to_agreed() {
  if not catch_up_or_refuse() { return }
  agreed.reread()
  texts = copy agreed.version?.texts else return
  if texts == shown_texts() { return toasts.show("The texts are already as agreed.") }
  history.record_rewrite(shown_texts())
  restore(texts)
  toasts.show("Went back to the agreed version. Undo brings back what was there.")
}

pub fn undo() {
  if catch_up_or_refuse() and history.step_back(shown_texts()) is some(texts) { restore(texts) }
}

pub fn redo() {
  if catch_up_or_refuse() and history.step_forward(shown_texts()) is some(texts) { restore(texts) }
}

// Every rewrite begins here, and only goes on if this returns true. It's refused if another tab has
// changed the texts that it was meant for, or if the saved data is damaged, which has its own
// notice.
fn catch_up_or_refuse() -> Bool {
  found = saving.catch_up()
  if found == :damage { return false }
  has_clash = saving.rival_texts is not none
  if found == :nothing_new and not has_clash { return true }
  next = if has_clash { "Choose which to keep first." } else { "They're shown now." }
  toasts.show(
    "Another tab has changed the saved texts, so that wasn't done. {next}",
    kind: :warning,
  )
  false
}

// Opens a text that changes, so that nothing is undone out of sight.
fn restore(texts: Texts) {
  changed = documents.filter(it => texts.of(it) != shown_texts().of(it))
  if not changed.has(workspace.document) and changed.first() is some(first) {
    workspace.open(first)
  }

  saving.show_and_save(texts)
}

fn change_text(target: Document, replacement: Str) {
  var texts = shown_texts()
  texts.of(target) = replacement
  saving.show_and_save(texts)
}
