// Defines what a district's list has, in terms of the known addresses and the lines.
import ./house { House }
import ./reading { key_for }
import ./register { Street, are_distinct }
import ./stops { Stop }
import ./verdict { Rule, is_alone }

pub spec fn round_of(district: Text, streets: [Street], rules: [Rule]) -> List<Stop> {
  streets.flat_map(street => round_on(street, district, rules))
}

pub spec fn round_on(street: Street, district: Text, rules: [Rule]) -> List<Stop> {
  own = alone_among(street.houses, street, district, rules)
  (own.filter(house => house.number % 2 == 1) + own.filter(house => house.number % 2 == 0)).map(
    house => Stop { street_name: street.name, house }
  )
}

pub spec fn alone_among(
  houses: [House],
  street: Street,
  district: Text,
  rules: [Rule],
) -> List<House> {
  houses.filter(house => is_alone(rules, district, street.address(house)))
}

// No crew is sent to a door that isn't there, or that another district claims.
pub proof fn has_only_own_doors(district: Text, streets: [Street], rules: [Rule]) {
  claim every stop in round_of(district, streets, rules) {
    any street in streets {
      street.name == stop.street_name and street.houses.has(stop.house) and every rule in rules {
        if rule.covers(street.address(stop.house)) { rule.district == district }
      }
    }
  }
}

// Nor to one door twice, under any spelling of its street.
pub proof fn has_no_door_twice(district: Text, streets: [Street], rules: [Rule]) {
  require are_distinct(streets)
  claim are_apart(round_of(district, streets, rules))

  // The earlier streets have no door twice, and none of their doors is in the last street.
  if streets.last() is some(last) {
    earlier = streets[..streets.size - 1]
    has_no_door_twice(district, earlier, rules)
    has_only_own_doors(district, earlier, rules)
    has_no_house_twice(last, district, rules)
  }
}

proof fn has_no_house_twice(street: Street, district: Text, rules: [Rule]) {
  spec stops = round_on(street, district, rules)
  claim every stop in stops { stop.street_name == street.name }
  claim every later in 0..stops.size {
    every earlier in 0..later { stops[earlier].house != stops[later].house }
  }

  own = alone_among(street.houses, street, district, rules)
  prove ascends(street.houses)
  prove ascends(own)
}

spec fn ascends(houses: [House]) -> Bool {
  every later in 0..houses.size {
    every earlier in 0..later { houses[earlier] < houses[later] }
  }
}

spec fn are_apart(stops: [Stop]) -> Bool {
  every later in 0..stops.size {
    every earlier in 0..later {
      stops[earlier].house != stops[later].house
        or key_for(stops[earlier].street_name) != key_for(stops[later].street_name)
    }
  }
}
