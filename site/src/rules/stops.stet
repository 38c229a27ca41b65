// Picks out the addresses that one district's crew calls at.
import ./house { House }
import ./survey { Survey }

// `street_name` is spelled as on the strips.
pub data Stop { street_name: Text, house: House }

// The known addresses that the district alone claims, a street at a time. To list one that another
// district claims too would be to assign it.
pub fn stops_of(district: Text, surveys: [Survey]) -> List<Stop> {
  surveys.flat_map(surveyed => stops_on(surveyed, district))
}

// A crew works one side at a time.
fn stops_on(surveyed: Survey, district: Text) -> List<Stop> {
  own = surveyed.plots.filter(plot => plot.verdict == :assigned(district))
  by_side = own.filter(plot => plot.house.is_odd()) + own.filter(plot => not plot.house.is_odd())
  by_side.map(plot => Stop { street_name: surveyed.street.name, house: plot.house })
}

// What the district's lines take in but its list leaves out, since another district claims it too.
pub fn disputed_stops_of(district: Text, surveys: [Survey]) -> List<Stop> {
  surveys.flat_map(surveyed => disputed_stops_on(surveyed, district))
}

fn disputed_stops_on(surveyed: Survey, district: Text) -> List<Stop> {
  surveyed.plots
    .filter(plot => plot.verdict is :overlap(districts) and districts.has(district))
    .map(plot => Stop { street_name: surveyed.street.name, house: plot.house })
}
