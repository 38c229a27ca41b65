// The three texts that the clerk edits: two of ranges, and the known addresses.
import json { Json }
import ./example
import ./rules/clauses { Fault }
import ./rules/register { Register }
import ./rules/sheet { Sheet }

// An address has one district of each kind, so the two kinds never overlap each other.
pub table Scheme | title: Str {
  postal         | "Postal"
  service        | "Service"
}

pub type Document = ranges(Scheme) | addresses

pub const documents = [Document.ranges(:postal), :ranges(:service), :addresses]

pub fn Document.title(self) -> Str {
  match self {
    :ranges(its_scheme) => its_scheme.title
    :addresses => "Known addresses"
  }
}

// Lines count from 1.
pub data DocumentLine { document: Document, line: Int }

pub fn DocumentLine.label(self) -> Text { "{@document.title()}, line {@line}" }

pub fn first_line_at_fault(document: Document, faults: [Fault]) -> DocumentLine? {
  DocumentLine { document, line: try faults.first()?.line }
}

pub data Texts { postal: Text, service: Text, addresses: Text }
pub Texts is Json

pub const example_town = Texts {
  postal: example.postal,
  service: example.service,
  addresses: example.addresses,
}

pub const no_texts = Texts { postal: "", service: "", addresses: "" }

pub fn Texts.of(self, document: Document) -> edit Text {
  match document {
    :ranges(:postal) => @postal
    :ranges(:service) => @service
    :addresses => @addresses
  }
}

// The first line that can't be read, in any of the three.
pub fn Texts.first_fault(self) -> DocumentLine? {
  for it in documents {
    source = @of(it)
    found = if it is :addresses { Register.read(source).faults } else { Sheet.read(source).faults }
    if first_line_at_fault(it, found) is some(line) { return line }
  }

  none
}
