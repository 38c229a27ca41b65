// Defines what a district's list has, in terms of the known addresses and the lines.
import ./district_list { ListRow }
import ./house { House }
import ./reading { key_for }
import ./register { Street, are_distinct }
import ./verdict { Rule, is_alone }

pub spec fn meant_rows(district: Text, streets: [Street], rules: [Rule]) -> List<ListRow> {
  streets.flat_map(street => meant_rows_on(street, district, rules))
}

pub spec fn meant_rows_on(street: Street, district: Text, rules: [Rule]) -> List<ListRow> {
  own = alone_among(street.houses, street, district, rules)
  (own.filter(house => house.number % 2 == 1) + own.filter(house => house.number % 2 == 0)).map(
    house => ListRow { street_name: street.name, house }
  )
}

pub spec fn alone_among(
  houses: [House],
  street: Street,
  district: Text,
  rules: [Rule],
) -> List<House> {
  houses.filter(house => is_alone(rules, district, street.address(house)))
}

// No crew is sent to an address that isn't there, or that another district claims.
pub proof fn has_only_own_addresses(district: Text, streets: [Street], rules: [Rule]) {
  claim every row in meant_rows(district, streets, rules) {
    any street in streets {
      street.name == row.street_name and street.houses.has(row.house) and every rule in rules {
        if rule.covers(street.address(row.house)) { rule.district == district }
      }
    }
  }
}

// Nor to one address twice, under any spelling of its street.
pub proof fn has_no_address_twice(district: Text, streets: [Street], rules: [Rule]) {
  require are_distinct(streets)
  claim are_apart(meant_rows(district, streets, rules))

  // The earlier streets have no address twice, and none of theirs is in the last street.
  if streets.last() is some(last) {
    earlier = streets[..streets.size - 1]
    has_no_address_twice(district, earlier, rules)
    has_only_own_addresses(district, earlier, rules)
    has_no_house_twice(last, district, rules)
  }
}

proof fn has_no_house_twice(street: Street, district: Text, rules: [Rule]) {
  spec rows = meant_rows_on(street, district, rules)
  claim every row in rows { row.street_name == street.name }
  claim every later in 0..rows.size {
    every earlier in 0..later { rows[earlier].house != rows[later].house }
  }

  own = alone_among(street.houses, street, district, rules)
  prove ascends(street.houses)
  prove ascends(own)
}

spec fn ascends(houses: [House]) -> Bool {
  every later in 0..houses.size {
    every earlier in 0..later { houses[earlier] < houses[later] }
  }
}

spec fn are_apart(rows: [ListRow]) -> Bool {
  every later in 0..rows.size {
    every earlier in 0..later {
      rows[earlier].house != rows[later].house
        or key_for(rows[earlier].street_name) != key_for(rows[later].street_name)
    }
  }
}
