test "each box rules its own channel in or out, whatever the address had" {
  text = each("", "online", "counter-phone", "phone-phone", "post-online-", "online-phone-counter")
  (ticked, other) = (each(Channel.all), each(Channel.all))
  expect ruled_out_by(text).has(other) == text.contains(other.name)
  expect ruled_out_by(toggled(text, ticked)).has(other)
    == (text.contains(other.name) != (other == ticked))
}
