// The largest region that there can be, whose 30,000 addresses are in streets of 50.

pub const street_count = 600

pub fn largest_addresses() -> Text {
  List.filled_by(street_count, street => "Road {street}, 1 to 50").join("\n")
}

// Ranges that give the whole region to one district.
pub fn all_given_to(district: Str) -> Text {
  "[{district}]\n" + List.filled_by(street_count, street => "Road {street}, all").join("\n")
}
