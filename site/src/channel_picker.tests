test "each box rules its own channel in or out, whatever the address had" {
  without =
    each("", "online", "counter-phone", "phone-phone", "post-online-", "online-phone-counter")
  (ticked, other) = (each(Channel.all), each(Channel.all))
  expect ruled_out_by(without).has(other) == without.contains(other.name)
  expect ruled_out_by(toggled(without, ticked)).has(other)
    == (without.contains(other.name) != (other == ticked))
}
