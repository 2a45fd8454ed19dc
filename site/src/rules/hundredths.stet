// Angles and chainages are both kept in hundredths, and are written in the same way.

// Writes at least `digits` before the point, and no zeros at the end.
pub fn hundredths_text(hundredths: Int, digits: Size = 1) -> Text {
  (whole, fraction) = (hundredths.abs() / 100, hundredths.abs() % 100)
  start = "{if hundredths < 0 { "-" } else { "" }}{whole.zero_pad(digits)}"
  if fraction == 0 { return start }
  if fraction % 10 == 0 { "{start}.{fraction / 10}" } else { "{start}.{fraction.zero_pad(2)}" }
}
