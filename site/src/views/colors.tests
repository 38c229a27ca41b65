test "any number of districts have hues at least half as far apart as an even spread would be" {
  count = each(2..101)
  hues = List.filled_by(count, place => hue_at(place)).sorted()
  expect 100 <= hues[0] and hues[count - 1] <= 350
  for i in 1..count { expect hues[i] - hues[i - 1] >= 250 / (2 * count) }
}
