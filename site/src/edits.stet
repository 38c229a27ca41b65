// The ways that the clerk changes the texts, all of which Undo can reverse. Any edit but typing is
// called a rewrite.
import widgets/toasts
import ./history
import ./saving { shown_texts }
import ./three_texts { Document, Texts, documents }
import ./workspace

pub fn type_into(target: Document, typed: Str) {
  saving.catch_up_around(target)
  history.record_typing(target, shown_texts())
  change_text(target, typed)
}

// Changes a whole text as one step, and shows it. Returns false if it may not.
pub fn replace_text(target: Document, replacement: Str) -> Bool {
  if not may_rewrite() { return false }
  if replacement != shown_texts().of(target) { history.record_rewrite(shown_texts()) }
  workspace.open(target)
  change_text(target, replacement)
  true
}

pub fn replace_all(texts: Texts) {
  if not may_rewrite() { return }
  history.record_rewrite(shown_texts())
  saving.show_and_save(texts)
}

// Changes all three texts as one step. Returns false if it may not.
pub fn go_back_to(earlier: Texts) -> Bool {
  if not may_rewrite() { return false }
  history.record_rewrite(shown_texts())
  restore(earlier)
  true
}

pub fn undo() {
  if may_rewrite() and history.step_back(shown_texts()) is some(texts) { restore(texts) }
}

pub fn redo() {
  if may_rewrite() and history.step_forward(shown_texts()) is some(texts) { restore(texts) }
}

// Nothing but typing changes texts that are behind the saved ones. If they are, this says so.
pub fn may_rewrite() -> Bool {
  was_behind = saving.has_missed_a_save()
  if not saving.can_read_saved() { return false }
  has_clash = saving.rival_texts is not none
  if not was_behind and not has_clash { return true }
  next = if has_clash { "Choose which to keep first." } else { "They're shown now." }
  toasts.show(
    "Another tab has changed the saved texts, so that wasn't done. {next}",
    kind: :warning,
  )
  false
}

// Opens a text that changes, so that nothing is undone out of sight.
fn restore(texts: Texts) {
  changed = documents.filter(it => texts.of(it) != shown_texts().of(it))
  if not changed.has(workspace.document) and changed.first() is some(first) {
    workspace.open(first)
  }

  saving.show_and_save(texts)
}

fn change_text(target: Document, replacement: Str) {
  var texts = shown_texts()
  texts.of(target) = replacement
  saving.show_and_save(texts)
}
