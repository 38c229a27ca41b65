// The line that the clerk is at. It's picked out in the editor's margin and on the strips.
import ./three_texts { Document, DocumentLine }
import ./workspace

pub const field_id = "lines"
pub const margin_id = "margin"

var place: DocumentLine? = none

pub live line: Int? = if @place is some(at) and at.document == workspace.document {
  at.line
} else {
  none
}

// The same, unless the editor has the known addresses, whose lines aren't drawn.
pub live range_line: Int? = if workspace.document is :ranges(_) { @line } else { none }

pub fn note_caret(text_before: Str) {
  @place = DocumentLine { document: workspace.document, line: text_before.count("\n") + 1 }
}

// Opens the text, and puts the caret at the end of one of its lines.
pub fn go_to(target: Document, number: Int) {
  workspace.open(target)
  @place = DocumentLine { document: target, line: number }
  lines = workspace.text.split('\n').list()
  Window.focus(field_id)
  Window.place_caret(field_id, lines[..min(number, lines.size)].join("\n"))
  Window.reveal_row(margin_id, "{number}")
  Window.scroll_into_view("line-{number}")
}

pub fn go_to_range(number: Int) { go_to(:ranges(workspace.scheme), number) }
