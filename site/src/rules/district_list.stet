// Picks out the rows of one district's list, which has a row for each of its addresses.
import ./district_list_meaning { alone_among, meant_rows, meant_rows_on }
import ./house { House }
import ./register { Register }
import ./survey { Survey, are_surveys_of }
import ./verdict { Rule, is_right }

// `street_name` is spelled as on the strips.
pub data ListRow { street_name: Text, house: House }

// The known addresses that the district alone claims, a street at a time. To list one that another
// district claims too would be to assign it.
pub fn list_rows(district: Text, surveys: [Survey]) -> List<ListRow> {
  claim every register: Register {
    every rules: List<Rule> {
      if are_surveys_of(surveys, register, rules) {
        result == meant_rows(district, register.streets, rules)
      }
    }
  }

  var rows = List<ListRow>()
  for at, surveyed in surveys {
    invariant every register: Register {
      every rules: List<Rule> {
        if are_surveys_of(surveys, register, rules) {
          rows == meant_rows(district, register.streets[..at], rules)
        }
      }
    }

    rows.append(list_rows_on(surveyed, district))
  }

  rows
}

// A crew works one side at a time.
fn list_rows_on(surveyed: Survey, district: Text) -> List<ListRow> {
  claim every rules: List<Rule> {
    if is_judged_by(surveyed, rules) { result == meant_rows_on(surveyed.street, district, rules) }
  }

  own = own_houses(surveyed, district)
  by_side = own.filter(house => house.is_odd()) + own.filter(house => not house.is_odd())
  by_side.map(house => ListRow { street_name: surveyed.street.name, house })
}

fn own_houses(surveyed: Survey, district: Text) -> List<House> {
  spec street = surveyed.street
  claim every rules: List<Rule> {
    if is_judged_by(surveyed, rules) {
      result == alone_among(street.houses, street, district, rules)
    }
  }

  var own = List<House>()
  for at, plot in surveyed.plots {
    invariant every rules: List<Rule> {
      if is_judged_by(surveyed, rules) {
        own == alone_among(street.houses[..at], street, district, rules)
      }
    }

    if plot.verdict == :assigned(district) { own.push(plot.house) }
  }

  own
}

spec fn is_judged_by(surveyed: Survey, rules: [Rule]) -> Bool {
  every plot in surveyed.plots {
    is_right(plot.verdict, rules, surveyed.street.address(plot.house))
  }
}

// What the district's lines take in but its list leaves out, since another district claims it too.
pub fn disputed_rows(district: Text, surveys: [Survey]) -> List<ListRow> {
  surveys.flat_map(surveyed => disputed_rows_on(surveyed, district))
}

fn disputed_rows_on(surveyed: Survey, district: Text) -> List<ListRow> {
  surveyed.plots
    .filter(plot => plot.verdict is :overlap(districts) and districts.has(district))
    .map(plot => ListRow { street_name: surveyed.street.name, house: plot.house })
}
