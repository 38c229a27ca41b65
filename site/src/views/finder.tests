import test_tabs { BrowserTab, css, open_tab, role }
import ../helpers { answer, open_town, rewrite }
import ../rules/worlds { District, Door, Road, Spot, World }

with test_tabs

// The answer's sentences, and then what each line has to do with it.
fn answer_and_reasons(tab: BrowserTab, address: Str) -> List<Text> {
  [answer(tab, address)] + tab.texts(css(".reasons li > span"))
}

test "typing an address explains its assignment" {
  tab = open_tab("/")
  expect answer_and_reasons(tab, "47a mill road")
    == ["is in Riverside.", "Riverside has it in “odd 1 to 47A”."]
  expect tab.texts(css(".house.chosen")) == ["47A"]
  expect tab.texts(css(".other")) == ["Service district: Monday round"]
  expect answer_and_reasons(tab, "Mill Road 13")
    == ["is in Old Town.", "Riverside leaves it out, with “except 13”.", "Old Town names it."]
  expect tab.texts(css(".reasons .line-link")) == ["Line 4", "Line 11"]
}

test "an overlap and a gap are explained, and neither is assigned" {
  tab = open_tab("/")
  expect answer_and_reasons(tab, "22 Mill Road") == [
    "is claimed by Riverside and Old Town, so it isn't assigned.",
    "Riverside has it in “even 14 to 24”.",
    "Old Town has it in “even 22 to 40”.",
  ]
  expect answer_and_reasons(tab, "10A Market Street") == [
    "is in no district.",
    "Old Town stops at 10, and 10A comes after that.",
    "Old Town starts at 11.",
  ]
}

test "an address that isn't known is said to be unknown" {
  tab = open_tab("/")
  expect answer(tab, "31 Mill Road") == "isn't a known address. It would be in Riverside."
  expect answer_and_reasons(tab, "3 Mill Rd") == [
    "isn't a known address, and no district claims it.",
    "No line names Mill Rd. Did you mean Mill Road?",
  ]
  expect answer(tab, "Mill Road") == "" and tab.count(css(".explanation")) == 0
}

test "a suggestion or a house can be picked, and the answer follows the lines" {
  tab = open_town("Quay, 1, 2", "[N]\nQuay, odd")
  tab.type("Look up an address", "qu")
  tab.click(role(:option, "2 Quay"))
  expect tab.texts(css(".reasons li > span")) == ["N only has the odd side here."]
  tab.click("1 Quay: N")
  expect tab.value("Look up an address") == "1 Quay"
  tab.type("Lines", "[S]\nQuay, 1")
  expect tab.texts(css(".verdict p")) == ["is in S."]
}

test "an answer is in doubt while a line can't be read" {
  tab = open_town("Quay, 1", "[N]\nQuay, 1\n[S]\nQuay, 1 too 9", service: "[X]\nQuay, 1\nQuay")
  tab.click("1 Quay: N")
  expect tab.texts(css(".caution")) == ["Line 4 can't be read, so this answer may be wrong."]
  expect tab.texts(css(".other")) == ["Service district: uncertain, as a line can't be read"]
}

test "an unknown address is in doubt while a line of known addresses can't be read" {
  tab = open_town("Quay, 1\nQuay 2", "[N]\nQuay, all")
  expect answer(tab, "1 Quay") == "is in N." and tab.count(css(".caution")) == 0
  expect answer(tab, "2 Quay") == "isn't a known address. It would be in N."
  expect tab.texts(css(".caution"))
    == ["Known addresses, line 2 can't be read, so this answer may be wrong."]
  tab.click(css(".caution button"))
  expect tab.value("Lines") == "Quay, 1\nQuay 2" and tab.texts(css(".margin .current")) == ["2"]
}

test "a slip in any line of any text leaves an answer as it was, or warns of it" {
  set_time_limit(120s)
  texts: List<Text> = ["Quay, 1\nQuay, 2", "[N]\nQuay, 1\nQuay, 2", "[X]\nQuay, 1\nQuay, 2"]
  var slipped = copy texts
  (which, line) = (each(0..3), each("Quay, 1", "Quay, 2"))
  slipped[which] = texts[which].replace(line, line.replace(",", ""))
  tab = open_town(slipped[0], slipped[1], service: slipped[2])
  is_unchanged =
    answer(tab, "2 Quay") == "is in N." and tab.texts(css(".other")) == ["Service district: X"]
  expect is_unchanged or tab.has_text(css(".explanation"), "can't be read")
}

test "an empty field offers an address of each kind to try" {
  tab = open_tab("/")
  expect tab.texts(css(".samples button")) == ["1 Mill Road", "22 Mill Road", "42 Mill Road"]
  tab.click("42 Mill Road")
  expect tab.texts(css(".verdict p")) == ["is in no district."]
  tab.click("Clear the address")
  expect tab.count(css(".verdict, .house.chosen")) == 0
}

// The answer's heading and its sentence, which must have no list or message floating over them.
fn uncovered_answer(tab: BrowserTab) -> List<Text> {
  expect not tab.screen().contains("No matches")
  expect tab.count(css(".floating-panel")) == 0
  expect tab.is_focused("Look up an address")
  tab.texts(css(".verdict h3, .verdict p"))
}

test "an address that's typed in full gets its explanation alone" {
  tab = open_tab("/")
  for (text, heading, sentence) in [
    ("13 Mill Road", "13 Mill Road", "is in Old Town."),
    ("mill road 47a", "47A Mill Road", "is in Riverside."),
    ("22 Mill Road", "22 Mill Road", "is claimed by Riverside and Old Town, so it isn't assigned."),
    ("31 Mill Road", "31 Mill Road", "isn't a known address. It would be in Riverside."),
  ] {
    tab.type("Look up an address", text)
    expect uncovered_answer(tab) == [heading, sentence]
  }
}

test "an address that's pasted with no-break spaces is known" {
  tab = open_tab("/")
  tab.paste("Look up an address", each("13\u{a0}Mill Road", "13\u{202f}Mill\u{202f}Road"))
  expect uncovered_answer(tab) == ["13 Mill Road", "is in Old Town."]
}

test "a partly typed address has suggestions, to pick by mouse or by keys" {
  tab = open_tab("/")
  tab.type("Look up an address", "47 Mill")
  expect tab.texts(role(:option)) == ["47 Mill Road", "47A Mill Road", "47B Mill Road"]
  tab.click(role(:option, "47B Mill Road"))
  expect uncovered_answer(tab) == ["47B Mill Road", "is in no district."]
  tab.type("Look up an address", "47 Mill")
  for key in ["down", "down", "enter"] { tab.press(key) }
  expect uncovered_answer(tab) == ["47A Mill Road", "is in Riverside."]
}

test "deleting an address's last letter offers it again, and typing that back explains it" {
  tab = open_tab("/")
  tab.type("Look up an address", "13 Mill Road")
  tab.press("backspace")
  expect tab.texts(role(:option)) == ["13 Mill Road"]
  tab.press("d")
  expect uncovered_answer(tab) == ["13 Mill Road", "is in Old Town."]
}

test "text with no house number and no suggestions has no matches" {
  tab = open_tab("/")
  tab.type("Look up an address", "Nowhere")
  expect tab.texts(css(".floating-panel")) == ["No matches"]
}

type Spelling = number_first | number_last | with_comma | in_capitals

fn spelled(road: Road, door: Door, spelling: Spelling) -> Text {
  match spelling {
    :number_first => "{door.label()} {road.name}"
    :number_last => "{road.name} {door.label()}".lower_ascii()
    :with_comma => "{road.name}, {door.label()}"
    :in_capitals => " {door.label()}  {road.name} ".upper_ascii()
  }
}

test "any address is answered in the open, unless it begins a known one that's offered" (
  world: World,
  road: Road,
  spot: Spot,
  is_known: Bool,
  spelling: Spelling,
  is_phone: Bool,
) {
  set_time_limit(120s)
  door = world.origin.door(spot)
  others = world.listings.filter(it => not it.has(road, door, world.origin))
  town = World { ..world, listings: if is_known { others + [:house(road, spot)] } else { others } }
  tab = open_town(town.addresses(), town.ranges())
  if is_phone { tab.resize(390, 800) }
  tab.type("Look up an address", spelled(road, door, spelling))
  if not is_known and town.known_on(road).any(it => it.label().starts_with(door.label())) {
    expect tab.count(role(:option)) > 0
    return
  }

  [heading, sentence] = uncovered_answer(tab) else panic("there's no answer")
  named = District.all.map(it => "{it.name}").filter(name => sentence.contains(name))
  expect heading.lower_ascii() == "{door.label()} {road.name}".lower_ascii()
  expect named.sorted() == town.claimants(road, door)
  expect sentence.starts_with("isn't a known address") == not is_known
}

test "a house number that's typed with a space or a comma in it is found, if it's known" {
  tab = open_tab("/")
  tab.click("Known addresses")
  rewrite(tab, "2A Pippin Close", "Mill Road, 1190 to 1210\nA Street, 12\nStreet, 12A")
  for (text, heading, sentence) in [
    ("10 A Mill Road", "10A Mill Road", "is in Riverside."),
    ("mill road 10 a", "10A Mill Road", "is in Riverside."),
    ("47 B Mill Road", "47B Mill Road", "is in no district."),
    ("11 A Mill Road", "11 A Mill Road", "isn't a known address, and no district claims it."),
    ("1,200 Mill Road", "1200 Mill Road", "is in no district."),
    ("12 A Street", "12 A Street", "is in no district."),
  ] {
    tab.type("Look up an address", text)
    expect uncovered_answer(tab) == [heading, sentence]
  }
}

test "a split number is joined across a comma too, but not for the suggestions" {
  tab = open_tab("/")
  tab.type("Look up an address", "10, A, Mill Road")
  expect uncovered_answer(tab) == ["10A Mill Road", "is in Riverside."]
  tab.type("Look up an address", "47A Mill")
  expect tab.texts(role(:option)) == ["47A Mill Road"]
  tab.type("Look up an address", "47 A Mill")
  expect tab.count(role(:option)) == 0
}

test "a side that no line has is explained, and so is an overlap where nothing is built" {
  tab = open_town("Quay, 1 to 4", "[N]\nQuay, odd 7 to 9\n[S]\nQuay, 9")
  expect answer_and_reasons(tab, "2 Quay")
    == ["is in no district.", "No line has that side of the street."]
  expect answer(tab, "9 Quay") == "isn't a known address. It would be claimed by N and S."
}
