// What the text after a street's name means. None of this runs: it's the definition that the reader
// in clauses.stet is proved to follow, for every text.
import ./house { House, first_house, last_house }
import ./span { Numbers, Side, Span }

// The text says just these ranges and these exceptions, in this order.
pub spec fn means(text: [u8], numbers: Numbers) -> Bool {
  meaning_of(text) == Clauses { spans: numbers.spans, exceptions: numbers.exceptions }
}

pub spec fn has_meaning(text: [u8]) -> Bool { meaning_of(text) is not none }

// A text that's likely to be misread has no meaning, even if its clauses are in order.
pub spec fn meaning_of(text: [u8]) -> Clauses? {
  if splits_a_number(text) or has_loose_side(words_in(text)) { return none }
  clauses_of(words_in(text), false)
}

// A comma has a digit right before it, and exactly three right after it, as in "1,200".
pub spec fn splits_a_number(text: [u8]) -> Bool {
  any at in 1..text.size {
    text[at] == ','
      and is_digit_at(text, at - 1)
      and (every after in at + 1..=at + 3 { is_digit_at(text, after) })
      and not is_digit_at(text, at + 4)
  }
}

spec fn is_digit_at(text: [u8], at: Int) -> Bool { 0 <= at < text.size and text[at] is '0'..='9' }

// Any of Unicode's spaces parts two words. A comma is a word, a dash is "to", and case is ignored.
pub spec fn words_in(text: [u8]) -> List<List<u8>> {
  decreases text.size

  if text.size == 0 or not utf8_whole(text, 0) { return [] }
  (point, rest) = (utf8_point(text, 0), text[utf8_width(text[0])..])
  if is_space(point) { return words_in(rest) }
  if point == ',' { return [",".bytes] + words_in(rest) }
  if is_dash(point) { return ["to".bytes] + words_in(rest) }
  [text[..word_size(text)].map(c => c.lower_ascii())] + words_in(text[word_size(text)..])
}

pub spec fn word_size(text: [u8]) -> Int {
  claim 0 <= result <= text.size

  if text.size == 0 or not utf8_whole(text, 0) { return 0 }
  point = utf8_point(text, 0)
  if is_space(point) or is_dash(point) or point == ',' { return 0 }
  utf8_width(text[0]) + word_size(text[utf8_width(text[0])..])
}

spec fn is_space(point: Int) -> Bool {
  point is 9..=13 | 32 | 0x85 | 0xa0 | 0x1680 | 0x2000..=0x200a | 0x2028 | 0x2029 | 0x202f | 0x205f
    | 0x3000
}

spec fn is_dash(point: Int) -> Bool { point is 0x2d | 0x2013 | 0x2014 }

pub spec data Clauses { spans: List<Span>, exceptions: List<Span> }

pub spec fn Clauses.are_writable(self) -> Bool {
  @spans.size > 0
    and (every span in @spans { span.is_writable() })
    and every span in @exceptions { span.is_writable() }
}

// Clauses are parted by a comma, "and" or both. All that follow the first "except" are exceptions.
pub spec fn clauses_of(words: [List<u8>], follows_a_side: Bool) -> Clauses? {
  decreases words.size
  claim if result is some(clauses) { clauses.are_writable() }

  size = clause_size(words)
  span = try span_of(words[..size], follows_a_side)
  if size == words.size { return Clauses { spans: [span], exceptions: [] } }
  rest = past(past(words[size..], ","), "and")
  if rest.size > 0 and rest[0] == "except" {
    excepted = try clauses_of(rest[1..], false)
    return Clauses { spans: [span], exceptions: excepted.spans + excepted.exceptions }
  }

  later = try clauses_of(rest, follows_a_side or says_odd_or_even(words))
  Clauses { spans: [span] + later.spans, exceptions: later.exceptions }
}

pub spec fn past(words: [List<u8>], word: [u8]) -> [List<u8>] {
  if words.size > 0 and words[0] == word { words[1..] } else { words }
}

pub spec fn is_separator(word: [u8]) -> Bool { word == "," or word == "and" or word == "except" }

pub spec fn clause_size(words: [List<u8>]) -> Int {
  claim 0 <= result <= words.size and (result == words.size or is_separator(words[result]))
  claim every i in 0..result { not is_separator(words[i]) }

  if words.size == 0 or is_separator(words[0]) { 0 } else { 1 + clause_size(words[1..]) }
}

pub spec fn says_odd_or_even(words: [List<u8>]) -> Bool {
  words.size > 0 and (words[0] == "odd" or words[0] == "even")
}

// A clause is a side, some ends, or both. After an odd or even one, a range has to name its side.
pub spec fn span_of(clause: [List<u8>], follows_a_side: Bool) -> Span? {
  if clause.size == 0 { return none }
  named = side_named(clause[0])
  side = named else :both
  if named is not none and clause.size == 1 {
    return Span { side, from: first_house, to: last_house }
  }

  (from, to) = try ends_of(if named is none { clause } else { clause[1..] })
  if to < from or (named is none and follows_a_side and from != to) { return none }

  // "odd 4" is a slip, and not a range with no houses.
  other_side: Side = if from.number % 2 == 1 { :even } else { :odd }
  if from.number == to.number and side == other_side { return none }
  Span { side: if from == to { :both } else { side }, from, to }
}

pub spec fn side_named(word: [u8]) -> Side? {
  if word == "odd" { return :odd }
  if word == "even" { return :even }
  if word == "all" { :both } else { none }
}

// "7", "7 to 9" or "7 to end".
pub spec fn ends_of(words: [List<u8>]) -> (House, House)? {
  if words.size == 0 { return none }
  from = try house_of(words[0])
  if words.size == 1 { return (from, from) }
  if words.size != 3 or words[1] != "to" { return none }
  if words[2] == "end" { (from, last_house) } else { (from, try house_of(words[2])) }
}

// A whole side could be taken as the side of a range, as in "1 to 47, odd" or "odd and even 1 to
// 20". The clauses before the first "except" are one list, and all that follow it are another.
pub spec fn has_loose_side(words: [List<u8>]) -> Bool {
  except = words.find("except".bytes) else words.size
  is_mixed(words[..except])
    or is_mixed(words[except..])
    or any at in 0..words.size { leads_into_range(words, at) }
}

pub spec fn is_mixed(list: [List<u8>]) -> Bool {
  (any at in 0..list.size { is_whole_side(list, at) })
    and any at in 0..list.size { is_sideless_range(list, at) }
}

// A whole side, "and", and then a range, with or without a side.
pub spec fn leads_into_range(words: [List<u8>], at: Int) -> Bool {
  is_whole_side(words, at)
    and at + 2 < words.size
    and words[at + 1] == "and"
    and is_range(words, if side_named(words[at + 2]) is none { at + 2 } else { at + 3 })
}

// "odd", "even" or "all", with no numbers of its own.
pub spec fn is_whole_side(words: [List<u8>], at: Int) -> Bool {
  starts_clause(words, at)
    and side_named(words[at]) is not none
    and (at + 1 == words.size or is_separator(words[at + 1]))
}

pub spec fn is_sideless_range(words: [List<u8>], at: Int) -> Bool {
  starts_clause(words, at) and is_range(words, at)
}

// A single house isn't a range, even if it's written "5 to 5".
pub spec fn is_range(words: [List<u8>], at: Int) -> Bool {
  0 <= at <= words.size - 3 and ends_of(words[at..at + 3]) is some((from, to)) and from < to
}

pub spec fn starts_clause(words: [List<u8>], at: Int) -> Bool {
  0 <= at < words.size and (at == 0 or is_separator(words[at - 1]))
}

// A number up to 99,999, and at most one letter.
pub spec fn house_of(word: [u8]) -> House? {
  opaque

  claim if result is not none { word.size > 0 and word[0] is '0'..='9' }

  last = try word.last()
  suffix = match last {
    'A'..='Z' => Int(last) - 'A' + 1
    'a'..='z' => Int(last) - 'a' + 1
    else => 0
  }

  number = try (if suffix == 0 { word } else { word[..word.size - 1] }).parse_digits(10)
  if number <= 99_999 { House { number, suffix } } else { none }
}
