import ./helpers { over, waits_text }
import ./shortfall

test "a claim that's half paid is caught up with long before its wait ends" {
  (claims, paid) = ([2, 10], [1, 0])
  expect shortfall.catch_up(claims, paid, :contested_garment) == over(1, 1)
  expect waits_text(claims, paid, :contested_garment) == "9, 0"
}

test "a wait can be more than an Int holds" {
  most = Int.max_value()
  expect waits_text([most; 4], [most - 1, 0, 0, 0], each(Rule.all))
    == "27670116110564327418, 0, 0, 0"
}
