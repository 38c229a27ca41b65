// Reads a line such as "Mill Road, odd 1 to 47A, except 13".
import unicode
import ./grammar {
  Clauses, clause_size, clauses_of, has_meaning, house_of, is_separator, means, past, side_named,
  span_of, splits_a_number, word_size, words_in,
}
import ./house { House, last_house, max_number }
import ./loose_sides { refuse_loose_sides }
import ./span { Numbers, Side, Span }

// Why a line can't be read. `start` and `end` are the bytes of the line that are at fault.
pub data Mistake { message: Text, start: Size, end: Size }

// Lines count from 1.
pub data Fault { line: Size, mistake: Mistake }

pub data StreetLine { street_name: Text, numbers: Numbers }

pub fn without_comment(line: Str) -> Str { line.cut('#').0 }

pub fn whole_line_mistake(line: Str, message: Str) -> Mistake {
  Mistake { message, start: 0, end: line.trim_end().size }
}

// `line` has had its comment removed.
pub fn read_street_line(line: Str) -> StreetLine {
  claim succeeds
    == (line.cut(',').1 is some(clauses)
      and has_meaning(clauses)
      and unicode.trim(line.cut(',').0) != "")
  claim if succeeds {
    result.street_name == unicode.trim(line.cut(',').0)
      and line.cut(',').1 is some(clauses)
      and means(clauses, result.numbers)
  }

  (street, rest) = line.cut(',')
  street_name = unicode.trim(street)
  if rest is none or street_name.is_empty() {
    fail whole_line_mistake(line, "Write the street, a comma, and then its numbers.")
  }

  refuse_split_numbers(line, street.size + 1)
  words = split_words(line, street.size + 1)
  refuse_loose_sides(words)
  var reader = Reader { words, line_size: line.size }
  StreetLine { street_name, numbers: reader.numbers() }
}

pub const digits = ascii_set_where(c => c is '0'..='9')

// "1,200" could be one house or two. The line's numbers begin at `from`.
fn refuse_split_numbers(line: [u8], from: Size) {
  require from <= line.size
  claim fails == splits_a_number(line[from..])

  for at in from + 1..line.size {
    if line[at] != ',' or not digits.has(line[at - 1]) or line.skip(at + 1, digits) != at + 4 {
      continue
    }

    var start = at - 1
    while start > from and digits.has(line[start - 1]) { start -= 1 }
    fail Mistake {
      message: "Write a large number without a comma, as in 1200. "
        + "For two houses, put a space after the comma.",
      start,
      end: at + 4,
    }
  }
}

pub data Word { text: Text, start: Size, end: Size }

pub fn Word.side(self) -> Side? {
  match @text {
    "odd" => :odd
    "even" => :even
    "all" => :both
    else => none
  }
}

pub fn Word.parts_clauses(self) -> Bool { @text is "," | "and" | "except" }

fn is_punctuation(c: Char) -> Bool { c is ',' | '-' | '–' | '—' }

// Each comma or dash is a word of its own. Words are in lower case, and a dash is spelled "to".
fn split_words(line: Str, from: Size) -> List<Word> {
  require from <= line.size
  claim texts_of(result) == words_in(line.bytes[from..])

  var words = List<Word>(), rest = line[from..]
  loop {
    invariant texts_of(words) + words_in(rest) == words_in(line.bytes[from..])

    ahead = rest
    next = rest.next_char() else return words
    if next.is_space() { continue }
    text: Text = if is_punctuation(next) {
      if next == ',' { "," } else { "to" }
    } else {
      size = size_of_word(ahead)
      rest = ahead[size..]
      ahead[..size].lower_ascii()
    }

    words.push(Word { text, start: line.size - ahead.size, end: line.size - rest.size })
  }
}

fn size_of_word(text: Str) -> Size {
  claim result == word_size(text)

  var rest = text
  loop {
    invariant word_size(text) == text.size - rest.size + word_size(rest)

    size = text.size - rest.size
    next = rest.next_char() else return size
    if next.is_space() or is_punctuation(next) { return size }
  }
}

pub spec fn texts_of(words: [Word]) -> List<List<u8>> { words.map(word => word.text.bytes) }

type Reader { words: List<Word>, line_size: Size, at: Size = 0 }
  claim @at <= @words.size

spec fn Reader.rest(self) -> List<List<u8>> { texts_of(@words)[@at..] }

// What's left of a line once its ranges have been read.
spec fn exceptions_in(words: [List<u8>]) -> List<Span>? {
  if words.size == 0 { return [] }
  if words[0] != "except" { return none }
  clauses = try clauses_of(words[1..], false)
  clauses.spans + clauses.exceptions
}

fn Reader.numbers(edit self) -> Numbers {
  spec whole = clauses_of((old self).rest(), false)
  claim if succeeds {
    whole == Clauses { spans: result.spans, exceptions: result.exceptions }
  } else {
    whole is none
  }

  spans = @spans()
  var exceptions = List<Span>()
  while @eat("except") {
    invariant if exceptions_in(@rest()) is some(later) {
      whole == Clauses { spans, exceptions: exceptions + later }
    } else {
      whole is none
    }

    exceptions.append(@spans())
  }

  if @at < @words.size { fail @mistake_ahead(advice_on(@words[@at..])) }

  Numbers { spans, exceptions }
}

// `extra` are the words that are left over after a range.
fn advice_on(extra: [Word]) -> Text {
  require not extra.is_empty()

  word = extra[0].text
  ends_clause = extra.size == 1 or extra[1].parts_clauses()
  if ends_clause and word is "odd" | "even" {
    return "Write “{word}” before its range. After a comma, it would mean that whole side."
  }

  "A comma or “to” is missing before this."
}

// Reads up to the end of the line or the next "except".
fn Reader.spans(edit self) -> List<Span> {
  spec whole = clauses_of((old self).rest(), false)
  claim if succeeds and exceptions_in(@rest()) is some(exceptions) {
    whole == Clauses { spans: result, exceptions }
  } else {
    whole is none
  }

  var spans = List<Span>(), follows_a_side = false
  loop {
    invariant if clauses_of(@rest(), follows_a_side) is some(later) {
      whole == Clauses { spans: spans + later.spans, exceptions: later.exceptions }
    } else {
      whole is none
    }

    names_a_side = @is_next("odd") or @is_next("even")
    spans.push(@span(follows_a_side))
    if names_a_side { follows_a_side = true }
    has_comma = @eat(",")
    has_and = @eat("and")
    if not (has_comma or has_and) or @is_next("except") { return spans }
  }
}

fn Reader.span(edit self, follows_a_side: Bool) -> Span {
  spec words = (old self).rest()
  spec meant = span_of(words[..clause_size(words)], follows_a_side)
  claim if succeeds and @is_between_spans() {
    meant == result and @rest() == words[clause_size(words)..]
  } else {
    meant is none
  }

  first = @at
  side = @side()
  if side is some(whole) and @is_between_spans() { return Span.whole(whole) }
  from = @house()
  to = if not @eat("to") { from } else if @eat("end") { last_house } else { @house() }
  if to < from {
    fail @mistake_since(first, "This runs backward. {to.label()} comes before {from.label()}.")
  }

  // In "odd 1 to 9, 21 to 29", nobody can tell whether 22 is meant.
  if side is none and follows_a_side and from != to {
    fail @mistake_since(first, "Say whether this range is odd, even or all.")
  }

  span = Span { side: side else :both, from, to }
  if from.number == to.number and not span.has(from) {
    fail @mistake_since(first, "{from.label()} isn't {span.side.name}.")
  }

  if span.is_single() { Span.single(from) } else { span }
}

fn Reader.side(edit self) -> Side? {
  spec words = (old self).rest()
  claim result == if words.size > 0 { side_named(words[0]) } else { none }
  claim @rest() == if result is none { words } else { words[1..] }

  side = try @words.get(@at)?.side()
  @at += 1
  side
}

fn Reader.house(edit self) -> House {
  spec words = (old self).rest()
  claim succeeds == (words.size > 0 and house_of(words[0]) is not none)
  claim if succeeds { house_of(words[0]) == result and @rest() == words[1..] }

  word = @words.get(@at) else fail @mistake_ahead("A house number is missing at the end.")
  house = House.read(word.text) else fail @mistake_ahead(
    "Expected a house number such as 7 or 47A, up to {max_number.with_commas()} with one letter."
  )

  @at += 1
  house
}

fn Reader.is_between_spans(self) -> Bool {
  claim result == (@rest().size == 0 or is_separator(@rest()[0]))

  @at == @words.size or @words[@at].parts_clauses()
}

fn Reader.is_next(self, text: Str) -> Bool { @words.get(@at) is some(word) and word.text == text }

fn Reader.eat(edit self, text: Str) -> Bool {
  spec words = (old self).rest()
  claim result == (words.size > 0 and words[0] == text) and @rest() == past(words, text)

  if not @is_next(text) { return false }
  @at += 1
  true
}

// Blames the next word, or the last one if there's none left.
fn Reader.mistake_ahead(self, message: Str) -> Mistake {
  word = @words.get(@at)
    else @words.last()
    else return Mistake { message, start: 0, end: @line_size }
  Mistake { message, start: word.start, end: word.end }
}

fn Reader.mistake_since(self, first: Size, message: Str) -> Mistake {
  Mistake { message, start: @words[first].start, end: @words[@at - 1].end }
}
