// The three texts that the clerk edits, which are saved in the browser, and all that follows from
// them. Other files can change them only by calling the functions here.
import json { Json }
import storage
import ./example
import ./rules/register { Register }
import ./rules/sheet { Sheet }
import ./rules/survey { Tally, survey }

// An address has one district of each kind, so the two kinds never overlap each other.
pub table Scheme | title: Str {
  postal         | "Postal"
  service        | "Service"
}

pub type Document = ranges(Scheme) | addresses

pub fn Document.title(self) -> Str {
  match self {
    :ranges(its_scheme) => its_scheme.title
    :addresses => "Known addresses"
  }
}

data Texts { postal: Text, service: Text, addresses: Text }
Texts is Json

const example_town = Texts {
  postal: example.postal,
  service: example.service,
  addresses: example.addresses,
}

fn Texts.of(self, document: Document) -> edit Text {
  match document {
    :ranges(:postal) => @postal
    :ranges(:service) => @service
    :addresses => @addresses
  }
}

live store = storage.slot("street-ranges", example_town)

// The kind of district that the strips show, and the text that's in the editor.
pub var scheme = Scheme.postal
pub var document = Document.ranges(:postal)

pub live text: Text = @store.value.of(@document)
pub live ranges_text: Text = @store.value.of(:ranges(@scheme))
live addresses_text = @store.value.addresses

pub live register = Register.read(@addresses_text)
pub live sheet = Sheet.read(@ranges_text)
pub live districts = @sheet.districts()
pub live surveys = @register.streets.map(street => survey(street, @sheet.rules))
pub live tally = Tally.of(@surveys)

pub live faults = if @document is :addresses { @register.faults } else { @sheet.faults }

pub fn sheet_of(its_scheme: Scheme) -> Sheet { Sheet.read(@store.value.of(:ranges(its_scheme))) }

pub fn open(chosen: Document) {
  @document = chosen
  if chosen is :ranges(its_scheme) { @scheme = its_scheme }
}

pub fn type_into(target: Document, typed: Str) { @store.change(texts => texts.of(target) = typed) }
