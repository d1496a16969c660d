data Entry { mantissa: u32, exponent: i8, is_taken_off: Bool }

fn Entry.error(self) -> F64 { F64(@mantissa).ldexp(7 * Int(@exponent)) }

test "an error sum's value is that of just the errors that are still counted" (
  entries: List<Entry>,
) {
  var sum = ErrorSum(), change = ErrorSum()
  for entry in entries {
    sum.add(entry.error())
    if entry.is_taken_off { change.subtract(entry.error()) }
  }

  sum.merge(change)
  left = entries.filter(entry => not entry.is_taken_off)
  expect sum.value() == math.exact_sum(left.map(entry => entry.error()))
}
