// Opens and downloads files.
import browser
import widgets/toasts
import ./agreed
import ./comparison
import ./edits
import ./rules/district_list { disputed_rows }
import ./rules/export { assignments_csv, changes_csv, district_csv }
import ./rules/refusal { Refusal }
import ./saving
import ./three_texts { Document, documents }
import ./workspace

// That's about all that the browser keeps for the page. If a text won't fit, the save says so.
const max_file_bytes = 5_000_000

// Replaces the text that's in the editor, as a step that can be undone.
pub action open(file: File) {
  queue if running

  (target, name) = (workspace.document, Files.name(file))
  if Files.size(file) > max_file_bytes {
    return toasts.show("{name} is over 5 MB, which is too large.", kind: :error)
  }

  text =
    await Files.read_text(file) else return toasts.show("{name} isn't UTF-8 text.", kind: :error)
  lines = text.trim_prefix("\u{feff}").replace("\r\n", "\n").replace("\r", "\n")
  if not edits.replace_text(target, lines) { return }
  toasts.show("Opened {name} in {target.title()}. Undo brings back what was there.")
}

pub fn download_text(text: Document) {
  name = text.title().lower_ascii().replace(" ", "-")
  Files.download(File([saving.shown_texts().of(text)], "{name}.txt"))
}

pub fn download_all_texts() {
  for text in documents { download_text(text) }
}

pub fn download_saved_data() {
  if saving.is_unreadable and saving.saved_data() is some(saved) {
    Files.download(File([saved], "saved-data.txt"))
  }

  if agreed.is_unreadable and agreed.saved_data() is some(saved) {
    Files.download(File([saved], "saved-agreed-version.txt"))
  }
}

pub fn export_assignments() {
  download_csv("districts", () => assignments_csv(workspace.ranges_text, workspace.register))
}

pub fn export_changes() {
  download_csv(
    "changes",
    () => changes_csv(comparison.old_surveys, workspace.ranges_text, workspace.register),
  )
}

pub fn export_district(district: Text) {
  claim never uses Storage

  is_downloaded = download_csv(
    district,
    () => district_csv(district, workspace.sheet, workspace.register, workspace.surveys),
  )

  if is_downloaded { warn_of_disputed(district) }
}

// If the file is refused, this tells the clerk why, and returns false.
fn download_csv(subject: Str, write: fn() -> Text fails Refusal) -> ignorable Bool {
  table_text = write() catch refusal {
    toasts.show(refusal.message, kind: :warning)
    return false
  }

  Files.download(File([table_text], "{workspace.scheme.name}-{subject}.csv"))
  true
}

// The warning stays longer than most, since the browser may be asking where to save the file.
fn warn_of_disputed(district: Text) {
  disputed = disputed_rows(district, workspace.surveys)
  first = disputed.first() else return
  (count, address) =
    (disputed.size.with_noun("address", "addresses"), "{first.house.label()} {first.street_name}")
  which = if disputed.size == 1 { "It's" } else { "The first is" }
  toasts.show(
    "The list for {district} leaves out {count} that another district claims too. {which} {address}.",
    kind: :warning,
    duration: 15s,
  )
}
