import ../workspace

// These keep clear of red and amber, which are for overlaps and gaps.
const lowest_hue = 100
const highest_hue = 350
const first_hues = [245, 150, 310, 195, 115, 280, 345]

const hues = spread_hues()

// A district's hue in OKLCH, which comes from its place among the headings.
pub fn hue_of(district: Str) -> Int {
  place = workspace.districts.find_where(name => name == district) else return 0
  hue_at(place)
}

fn hue_at(place: Size) -> Int { hues[place % hues.size] }

// Each hue after the first few is as far as it can be from all those before it.
fn spread_hues() -> List<Int> {
  var taken = List<Int>(), distances = List.filled(highest_hue - lowest_hue + 1, 360)
  for place in 0..distances.size {
    widest = distances.max()
    farthest = distances.find_where(distance => distance == widest) else panic("one is widest")
    hue = first_hues.get(place) else (lowest_hue + farthest)
    taken.push(hue)
    for step in 0..distances.size {
      distances[step] = min(distances[step], (lowest_hue + step - hue).abs())
    }
  }

  taken
}
