// Refuses a whole side that could be taken as the side of a range, as in "1 to 47, odd".
import ./clauses { Mistake, Word, texts_of }
import ./grammar {
  has_loose_side, is_mixed, is_range, is_sideless_range, is_whole_side, leads_into_range,
}
import ./house { House, last_house }
import ./span { Side, Span }

pub fn refuse_loose_sides(words: [Word]) {
  claim fails == has_loose_side(texts_of(words))

  except = words.find_where(word => word.text == "except") else words.size
  refuse_mixed(words[..except])
  refuse_mixed(words[except..])
  for at in 0..words.size { refuse_leading_into_range(words, at) }
}

fn refuse_mixed(list: [Word]) {
  claim fails == is_mixed(texts_of(list))

  side_at = first_whole_side(list) else return
  for at in 0..list.size {
    invariant every earlier in 0..at { not is_sideless_range(texts_of(list), earlier) }

    if not starts_clause(list, at) { continue }
    (from, to) = range_at(list, at) else continue
    side = if from.number == to.number { Side.both } else { side_meant(list, side_at) }
    meant = Span { side, from, to }.label(says_all: true)
    fail Mistake {
      message: "A side with no numbers is that whole side. Write “{meant}” instead, "
        + "or name the range's side too if the whole side is meant.",
      start: list[min(side_at, at)].start,
      end: list[max(side_at, at + 2)].end,
    }
  }
}

fn first_whole_side(list: [Word]) -> Size? {
  claim (result is not none) == any at in 0..list.size { is_whole_side(texts_of(list), at) }

  for at in 0..list.size {
    if whole_side_at(list, at) is not none { return at }
  }

  none
}

// Two whole sides in a row, as in "odd and even", stand for both.
fn side_meant(list: [Word], at: Size) -> Side {
  side = whole_side_at(list, at) else panic("a whole side was found there")
  next = whole_side_at(list, at + 2) else whole_side_at(list, at + 3) else side
  if next == side { side } else { :both }
}

fn refuse_leading_into_range(words: [Word], at: Size) {
  claim fails == leads_into_range(texts_of(words), at)

  if whole_side_at(words, at) is none or at + 2 >= words.size or words[at + 1].text != "and" {
    return
  }

  first_end = if words[at + 2].side() is none { at + 2 } else { at + 3 }
  if range_at(words, first_end) is none { return }
  fail Mistake {
    message: "Give each side its own numbers, "
      + "or use a comma in place of “and” if the whole side is meant.",
    start: words[at].start,
    end: words[first_end + 2].end,
  }
}

fn whole_side_at(words: [Word], at: Size) -> Side? {
  claim (result is not none) == is_whole_side(texts_of(words), at)

  if not starts_clause(words, at) { return none }
  if words.get(at + 1) is some(next) and not next.parts_clauses() { return none }
  words[at].side()
}

fn range_at(words: [Word], at: Size) -> (House, House)? {
  claim (result is not none) == is_range(texts_of(words), at)

  if at + 3 > words.size or words[at + 1].text != "to" { return none }
  from = try House.read(words[at].text)
  to = if words[at + 2].text == "end" { last_house } else { try House.read(words[at + 2].text) }
  if from < to { (from, to) } else { none }
}

fn starts_clause(words: [Word], at: Size) -> Bool {
  at < words.size and (at == 0 or words[at - 1].parts_clauses())
}
