import ../workspace

// These keep clear of red and amber, which are for overlaps and gaps.
const first_hues = [245, 150, 310, 195, 115, 280, 345]

// A district's hue in OKLCH, which comes from its place among the headings.
pub fn hue_of(district: Str) -> Int {
  place = workspace.districts.find_where(name => name == district) else return 0
  hue_at(place)
}

fn hue_at(place: Size) -> Int { first_hues.get(place) else (100 + place * 97 % 251) }
