// The steps that Undo and Redo go through, each of which has all three texts.
import extra/undo { History }
import ./three_texts { Document, Texts }

var steps = History<Texts>.new(max_steps: 200)

// Keys that follow each other this closely, in one text, are a single step to undo.
const typing_pause = 2s
var last_typed: (Document, Moment)? = none

pub live can_undo = @steps.can_undo()
pub live can_redo = @steps.can_redo()

pub fn record_typing(target: Document, before: Texts) {
  now = Clock.now()
  continues = @last_typed is some(last) and last.0 == target and now - last.1 < typing_pause
  if not continues { @steps.record(before) }
  @last_typed = (target, now)
}

pub fn record_rewrite(before: Texts) {
  @steps.record(before)
  @last_typed = none
}

// Returns the texts as they were a step ago, or none if there's nothing to undo.
pub fn step_back(current: Texts) -> Texts? {
  var texts = current
  if not @steps.undo(edit texts) { return none }
  @last_typed = none
  texts
}

pub fn step_forward(current: Texts) -> Texts? {
  var texts = current
  if not @steps.redo(edit texts) { return none }
  @last_typed = none
  texts
}

pub fn clear() {
  @steps.clear()
  @last_typed = none
}
