// Reads a line such as "Mill Road, odd 1 to 47A, except 13".
import scan
import unicode
import ./house { House, last_house, max_number }
import ./span { Numbers, Side, Span }

// Why a line can't be read. `start` and `end` are the bytes of the line that are at fault.
pub data Mistake { message: Text, start: Size, end: Size }

// Lines count from 1.
pub data Fault { line: Size, mistake: Mistake }

pub data StreetLine { street_name: Text, numbers: Numbers }

pub fn without_comment(line: Str) -> Str { line.cut('#').0 }

pub fn whole_line_mistake(line: Str, message: Str) -> Mistake {
  Mistake { message, start: 0, end: line.trim_end().size }
}

// `line` has had its comment removed.
pub fn read_street_line(line: Str) -> StreetLine {
  (street, rest) = line.cut(',')
  street_name = unicode.trim(street)
  if rest is none or street_name.is_empty() {
    fail whole_line_mistake(line, "Write the street, a comma, and then its numbers.")
  }

  var reader = Reader { words: split_words(line, street.size + 1), line_size: line.size }
  StreetLine { street_name, numbers: reader.numbers() }
}

data Word { text: Text, start: Size, end: Size }

fn is_punctuation(c: Char) -> Bool { c is ',' | '-' | '–' | '—' }

// Each comma or dash is a word of its own. Words are in lower case, and a dash is spelled "to".
fn split_words(line: Str, from: Size) -> List<Word> {
  var words = List<Word>(), input = scan.new(line[from..])
  loop {
    _ = input.eat_chars_while(c => c.is_space())
    next = input.peek() else return words
    start = from + input.offset()
    text: Text = if is_punctuation(next) {
      _ = input.eat("{next}")
      if next == ',' { "," } else { "to" }
    } else {
      input.eat_chars_while(c => not c.is_space() and not is_punctuation(c)).lower_ascii()
    }

    words.push(Word { text, start, end: from + input.offset() })
  }
}

type Reader { words: List<Word>, line_size: Size, at: Size = 0 }

fn Reader.numbers(edit self) -> Numbers {
  spans = @spans()
  var exceptions = List<Span>()
  while @eat("except") { exceptions.append(@spans()) }
  if @at < @words.size {
    fail @mistake_ahead("A comma or “to” is missing before this.")
  }

  Numbers { spans, exceptions }
}

// Reads up to the end of the line or the next "except".
fn Reader.spans(edit self) -> List<Span> {
  var spans = List<Span>()
  loop {
    spans.push(@span(follows_a_side: spans.any(span => span.side != :both)))
    has_comma = @eat(",")
    has_and = @eat("and")
    if not (has_comma or has_and) or @is_next("except") { return spans }
  }
}

fn Reader.span(edit self, follows_a_side: Bool) -> Span {
  first = @at
  side = @side()
  if side is some(whole) and @is_between_spans() { return Span.whole(whole) }
  from = @house()
  to = if not @eat("to") { from } else if @eat("end") { last_house } else { @house() }
  if to < from {
    fail @mistake_since(first, "This runs backward. {to.label()} comes before {from.label()}.")
  }

  // In "odd 1 to 9, 21 to 29", nobody can tell whether 22 is meant.
  if side is none and follows_a_side and from != to {
    fail @mistake_since(first, "Say whether this range is odd, even or all.")
  }

  span = Span { side: side else :both, from, to }
  if from.number == to.number and not span.has(from) {
    fail @mistake_since(first, "{from.label()} isn't {span.side.name}.")
  }

  if span.is_single() { Span.single(from) } else { span }
}

fn Reader.side(edit self) -> Side? {
  if @eat("odd") { return :odd }
  if @eat("even") { return :even }
  if @eat("all") { return :both }
  none
}

fn Reader.house(edit self) -> House {
  word = @words.get(@at) else fail @mistake_ahead("A house number is missing at the end.")
  house = House.read(word.text) else fail @mistake_ahead(
    "Expected a house number such as 7 or 47A, up to {max_number.with_commas()} with one letter."
  )

  @at += 1
  house
}

fn Reader.is_between_spans(self) -> Bool {
  @at == @words.size or @is_next(",") or @is_next("and") or @is_next("except")
}

fn Reader.is_next(self, text: Str) -> Bool { @words.get(@at) is some(word) and word.text == text }

fn Reader.eat(edit self, text: Str) -> Bool {
  if not @is_next(text) { return false }
  @at += 1
  true
}

// Blames the next word, or the last one if there's none left.
fn Reader.mistake_ahead(self, message: Str) -> Mistake {
  word = @words.get(@at)
    else @words.last()
    else return Mistake { message, start: 0, end: @line_size }
  Mistake { message, start: word.start, end: word.end }
}

fn Reader.mistake_since(self, first: Size, message: Str) -> Mistake {
  Mistake { message, start: @words[first].start, end: @words[@at - 1].end }
}
