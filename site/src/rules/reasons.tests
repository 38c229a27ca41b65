import ./sheet { Sheet }

const ranges = """
  [North]
  Mill, odd 1 to 47, except 13, 21 to 25
  Mill, odd 3 to 5
  [South]
  Mill, 23, odd 71 to 79
  Mill, odd 51 to 59
  Mill, 48
  Quay, odd 1 to 99
  """

fn why(street: Str, house: Str) -> List<Text> {
  address = Address { street, house: House.read(house) else panic("that's a house number") }
  reasons_for(Sheet.read(ranges).rules, address).map(found => match found.bearing {
    :claims(span) => "{found.line} claims {span.label()}"
    :excepts(span) => "{found.line} excepts {span.label()}"
    :ends_before(end) => "{found.line} ends at {end.label()}"
    :starts_after(start) => "{found.line} starts at {start.label()}"
    :keeps_to_other_side(span) => "{found.line} only has {span.label()}"
  })
}

expect why("mill", "3") == ["2 claims odd 1 to 47", "3 claims odd 3 to 5"]
expect why("mill", "13") == ["2 excepts 13"]
expect why("mill", "23") == ["2 excepts 21 to 25", "5 claims 23"]
expect why("mill", "47A") == ["2 ends at 47", "6 starts at 51"]
expect why("mill", "81") == ["5 ends at 79"]
expect why("mill", "4") == ["7 starts at 48"]
expect why("quay", "4") == ["8 only has odd 1 to 99"]
expect why("lane", "4").is_empty()
