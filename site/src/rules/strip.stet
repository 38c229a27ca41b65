// Lays a street out as a row of columns, with the odd side above the road and the even side below.
import ./house { House }
import ./span { Span }
import ./survey { Plot, Survey }
import ./verdict { Rule }

// One column's share of the bar that's drawn along a range. An exception leaves a hole in it.
pub data Piece { line: Int, district: Text, is_first: Bool, is_last: Bool, is_hole: Bool }

// One side of one column. The bars run in lanes, of which the first is nearest to the houses.
pub data Slot { plot: Plot?, lanes: List<Piece?> = [] }

pub data Column { odd: Slot, even: Slot }

pub fn columns(survey: Survey) -> List<Column> {
  var odd = List<Slot>(), even = List<Slot>(), previous_pair = 0
  for plot in survey.plots {
    // 1 faces 2 and 3 faces 4, so a side is padded where the other has more houses.
    pair = (plot.house.number + 1) / 2
    if pair != previous_pair { level(edit odd, edit even) }
    previous_pair = pair
    if plot.house.is_odd() { odd.push(Slot { plot }) } else { even.push(Slot { plot }) }
  }

  level(edit odd, edit even)
  add_bars(edit odd, survey.rules)
  add_bars(edit even, survey.rules)
  List.filled_by(odd.size, i => Column { odd: odd[i], even: even[i] })
}

fn level(edit odd: List<Slot>, edit even: List<Slot>) {
  size = max(odd.size, even.size)
  odd.grow_to(size, Slot { plot: none })
  even.grow_to(size, Slot { plot: none })
}

// Each bar goes in the nearest lane that has room for it.
fn add_bars(edit side: List<Slot>, rules: [Rule]) {
  for rule in rules {
    for span in rule.numbers.spans {
      first = side.find_where(slot => slot.is_in(span)) else continue
      last = side.find_last_where(slot => slot.is_in(span)) else continue
      lane = free_lane(side[first..last + 1])
      for edit slot in side { slot.lanes.grow_to(lane + 1, none) }
      for at in first..=last {
        side[at].lanes[lane] = Piece {
          line: rule.line,
          district: rule.district,
          is_first: at == first,
          is_last: at == last,
          is_hole: side[at].plot is some(plot) and rule.numbers.excepts(plot.house),
        }
      }
    }
  }
}

fn Slot.is_in(self, span: Span) -> Bool { @plot is some(plot) and span.has(plot.house) }

fn free_lane(slots: [Slot]) -> Int {
  var lane = 0
  while lane < slots[0].lanes.size and slots.any(slot => slot.lanes[lane] is not none) { lane += 1 }
  lane
}

// A long street is drawn a stretch at a time. `start` and `end` are positions among its columns.
pub data Stretch { key start: Int, end: Int, first: House, last: House }

const columns_in_stretch = 100

pub fn stretches(strip: [Column]) -> List<Stretch> {
  List.filled_by(strip.size.ceil_div(columns_in_stretch), index => {
    start = index * columns_in_stretch
    end = min(strip.size, start + columns_in_stretch)
    houses = strip[start..end].flat_map(column => column.houses()).sorted()
    Stretch { start, end, first: houses[0], last: houses[houses.size - 1] }
  })
}

pub fn column_of(strip: [Column], house: House) -> Int? {
  strip.find_where(column => column.house_on(house.is_odd()) == house)
}

fn Column.houses(self) -> List<House> { [@odd, @even].filter_map(slot => slot.plot?.house) }

pub type Step = back | forward | to_odd | to_even

// The house that one step from `house` leads to, which is itself if there's nowhere to go.
pub fn walk(strip: [Column], house: House, step: Step) -> House {
  at = column_of(strip, house) else return house
  is_odd = if step is :back | :forward { house.is_odd() } else { step == :to_odd }
  before = strip[..at].filter_map(column => column.house_on(is_odd)).last()
  after = strip[at + 1..].filter_map(column => column.house_on(is_odd)).first()
  match step {
    :back => before else house
    :forward => after else house
    else => strip[at].house_on(is_odd) else before else after else house
  }
}

fn Column.house_on(self, is_odd: Bool) -> House? {
  if is_odd { @odd.plot?.house } else { @even.plot?.house }
}
