// The lemmas which show that numbers read back as they were written. None of this runs.
import ./grammar {
  Clauses, clause_size, clauses_of, has_loose_side, is_sideless_range, is_whole_side, means, past,
  says_odd_or_even, span_of, word_size, words_in,
}
import ./span { Numbers, Span }

pub spec fn is_letter_or_digit(c: u8) -> Bool { c is '0'..='9' | 'A'..='Z' | 'a'..='z' }

spec fn is_plain(text: [u8]) -> Bool {
  every c in text { is_letter_or_digit(c) or c is ' ' | ',' }
}

// Such a text can't start a comment or a new line, make its line look like a heading, or have a
// comma inside a number.
pub spec fn is_label(text: [u8]) -> Bool {
  is_plain(text)
    and text.size > 0
    and is_letter_or_digit(text[text.size - 1])
    and every at in 1..text.size { text[at - 1] != ',' or text[at] == ' ' }
}

pub proof fn is_one_word(text: [u8]) {
  require every c in text { is_letter_or_digit(c) }
  claim word_size(text) == text.size
  claim if text.size > 0 { words_in(text) == [text.map(c => c.lower_ascii())] }

  if text.size > 0 { is_one_word(text[1..]) }
}

proof fn word_ends(text: [u8], rest: [u8]) {
  require is_plain(text) and rest.size > 0 and rest[0] is ' ' | ','
  claim word_size(text + rest) == word_size(text)

  if text.size > 0 { word_ends(text[1..], rest) }
}

pub proof fn words_add_up(text: [u8], rest: [u8]) {
  require is_plain(text) and rest.size > 0 and rest[0] is ' ' | ','
  claim words_in(text + rest) == words_in(text) + words_in(rest)
  decreases text.size

  if text.size > 0 {
    word_ends(text, rest)
    size = max(1, word_size(text))
    words_add_up(text[size..], rest)
  }
}

pub proof fn skips_a_space(text: [u8]) { claim words_in(" " + text) == words_in(text) }

pub proof fn joins_by_space(a: [u8], b: [u8]) {
  require is_label(a) and is_label(b)
  claim is_label(a + " " + b) and words_in(a + " " + b) == words_in(a) + words_in(b)

  words_add_up(a, " " + b)
}

pub proof fn joins_by_comma(a: [u8], b: [u8]) {
  require is_label(a) and is_label(b)
  claim is_label(a + ", " + b) and words_in(a + ", " + b) == words_in(a) + [",".bytes] + words_in(b)

  skips_a_space(b)
  words_add_up(a, ", " + b)
}

pub proof fn is_keyword(word: [u8]) {
  require word.size > 0 and every c in word { c is 'a'..='z' }
  claim is_label(word) and words_in(word) == [word]

  is_one_word(word)
}

proof fn clause_ends(clause: [List<u8>], rest: [List<u8>], follows_a_side: Bool) {
  require span_of(clause, follows_a_side) is not none and (rest.size == 0 or rest[0] == ",")
  claim clause_size(clause + rest) == clause.size
}

// What can follow a list of spans: nothing, or ", except" and another list.
pub spec fn is_ending(words: [List<u8>], exceptions: [Span]) -> Bool {
  if words.size == 0 { return exceptions.size == 0 }
  words.size >= 2
    and words[0] == ","
    and words[1] == "except"
    and clauses_of(words[2..], false) == Clauses { spans: exceptions, exceptions: [] }
}

proof fn last_clause_reads(
  clause: [List<u8>],
  span: Span,
  follows_a_side: Bool,
  ending: [List<u8>],
  exceptions: [Span],
) {
  require span_of(clause, follows_a_side) == span and is_ending(ending, exceptions)
  claim clauses_of(clause + ending, follows_a_side) == Clauses { spans: [span], exceptions }

  clause_ends(clause, ending, follows_a_side)
}

proof fn first_clause_reads(
  clause: [List<u8>],
  span: Span,
  follows_a_side: Bool,
  rest: [List<u8>],
  later: Clauses,
) {
  require span_of(clause, follows_a_side) == span
  require clauses_of(rest, follows_a_side or says_odd_or_even(clause)) == later
  claim clauses_of(clause + [",".bytes] + rest, follows_a_side)
    == Clauses { spans: [span] + later.spans, exceptions: later.exceptions }

  tail = [",".bytes] + rest
  clause_ends(clause, tail, follows_a_side)
  prove clause_size(rest) > 0
  prove past(past(tail, ","), "and") == rest
}

pub proof fn joins_from_the_front(parts: [List<u8>], between: [u8]) {
  require parts.size > 1
  claim parts.join(between) == parts[0] + between + parts[1..].join(between)

  if parts.size > 2 { joins_from_the_front(parts[..parts.size - 1], between) }
}

// With `says_all`, the label reads as the span even after an odd or an even one.
pub spec fn spells(label: [u8], span: Span, says_all: Bool) -> Bool {
  is_label(label)
    and span_of(words_in(label), false) == span
    and span_of(words_in(label), says_all) == span
    and (span.side != :both or not says_odd_or_even(words_in(label)))
    and if says_all or span != Span.whole(span.side) { is_clear(words_in(label), says_all) }
}

pub spec fn spell_all(labels: [List<u8>], spans: [Span], says_all: Bool) -> Bool {
  labels.size == spans.size and every i in 0..spans.size {
    spells(labels[i], spans[i], says_all)
      and (says_all or (spans[i].side == :both and spans[i] != Span.whole(:both)))
  }
}

// Only commas part the clauses. Each range names its side, or else there's no whole side.
spec fn is_clear(words: [List<u8>], says_all: Bool) -> Bool {
  every at, word in words {
    word != "and"
      and word != "except"
      and not if says_all { is_sideless_range(words, at) } else { is_whole_side(words, at) }
  }
}

proof fn stays_clear(a: [List<u8>], b: [List<u8>], says_all: Bool) {
  require is_clear(a, says_all) and is_clear(b, says_all)
  claim is_clear(a + [",".bytes] + b, says_all)
}

proof fn has_no_loose_side(
  list: [List<u8>],
  says_all: Bool,
  excepted: [List<u8>],
  excepted_say_all: Bool,
) {
  require is_clear(list, says_all) and is_clear(excepted, excepted_say_all)
  claim not has_loose_side(list + [",".bytes, "except".bytes] + excepted)
}

pub proof fn list_reads_back(
  labels: [List<u8>],
  spans: [Span],
  says_all: Bool,
  follows_a_side: Bool,
  ending: [List<u8>],
  exceptions: [Span],
) {
  require spans.size > 0 and spell_all(labels, spans, says_all) and (says_all or not follows_a_side)
  require is_ending(ending, exceptions)
  claim is_label(labels.join(", ")) and is_clear(words_in(labels.join(", ")), says_all)
  claim clauses_of(words_in(labels.join(", ")) + ending, follows_a_side)
    == Clauses { spans, exceptions }
  decreases spans.size

  first = words_in(labels[0])
  if spans.size == 1 {
    last_clause_reads(first, spans[0], follows_a_side, ending, exceptions)
  } else {
    rest = labels[1..].join(", ")
    list_reads_back(
      labels[1..],
      spans[1..],
      says_all,
      follows_a_side or says_odd_or_even(first),
      ending,
      exceptions,
    )
    joins_by_comma(labels[0], rest)
    stays_clear(first, words_in(rest), says_all)
    first_clause_reads(first, spans[0], follows_a_side, words_in(rest) + ending, Clauses {
      spans: spans[1..],
      exceptions,
    })
  }
}

pub spec fn line_of(spans: [List<u8>], exceptions: [List<u8>]) -> [u8] {
  if exceptions.size == 0 { return spans.join(", ") }
  spans.join(", ") + ", except " + exceptions.join(", ")
}

pub proof fn numbers_read_back(
  numbers: Numbers,
  spans: [List<u8>],
  spans_say_all: Bool,
  exceptions: [List<u8>],
  exceptions_say_all: Bool,
) {
  require numbers.spans.size > 0 and spell_all(spans, numbers.spans, spans_say_all)
  require spell_all(exceptions, numbers.exceptions, exceptions_say_all)
  claim is_label(line_of(spans, exceptions)) and means(line_of(spans, exceptions), numbers)

  if exceptions.size == 0 {
    list_reads_back(spans, numbers.spans, spans_say_all, false, [], [])
  } else {
    excepted = exceptions.join(", ")
    ending = [",".bytes, "except".bytes] + words_in(excepted)
    list_reads_back(exceptions, numbers.exceptions, exceptions_say_all, false, [], [])
    list_reads_back(spans, numbers.spans, spans_say_all, false, ending, numbers.exceptions)
    is_keyword("except")
    joins_by_space("except", excepted)
    joins_by_comma(spans.join(", "), "except" + " " + excepted)
    has_no_loose_side(
      words_in(spans.join(", ")),
      spans_say_all,
      words_in(excepted),
      exceptions_say_all,
    )
  }
}
