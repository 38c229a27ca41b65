// Which text is open, and all that follows from the texts.
import ./rules/register { read_with_lines }
import ./rules/sheet { Sheet }
import ./rules/survey { Tally, survey_all }
import ./saving { shown_texts }
import ./three_texts { Document, DocumentLine, Scheme, first_line_at_fault }

// The kind of district that the strips show, and the text that's in the editor.
pub var scheme = Scheme.postal
pub var document = Document.ranges(:postal)

pub fn open(chosen: Document) {
  @document = chosen
  if chosen is :ranges(its_scheme) { @scheme = its_scheme }
}

pub live text: Text = shown_texts().of(@document)
pub live ranges_text: Text = shown_texts().of(:ranges(@scheme))
live addresses_text = shown_texts().addresses

live known = read_with_lines(@addresses_text)
pub live register = @known.0
pub live known_lines = @known.1
pub live sheet = Sheet.read(@ranges_text)
pub live districts = @sheet.districts()
pub live surveys = survey_all(@register, @sheet.rules)
pub live tally = Tally.of(@surveys)

pub live faults = if @document is :addresses { @register.faults } else { @sheet.faults }

// The first of the shown ranges, if they have one, and then the first of the known addresses.
pub live unreadable_lines: List<DocumentLine> = [
  first_line_at_fault(:ranges(@scheme), @sheet.faults),
  first_line_at_fault(:addresses, @register.faults),
].filter_map(found => found)

pub fn sheet_of(its_scheme: Scheme) -> Sheet { Sheet.read(shown_texts().of(:ranges(its_scheme))) }
