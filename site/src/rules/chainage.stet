// Distances along the drive, and the marks that give them in a notebook, such as `@ 1+240`.
import ./hundredths { hundredths_text }
import ./shorthand { reading_part }

pub type Meters = Decimal(2)
pub type Chainage = Meters where 0 <= it < 100_000

// What a line that begins with @ says. `@ ?` is `unknown`.
pub type Mark = at(Chainage) | unknown | unreadable

pub fn Mark.chainage(self) -> Chainage? {
  if self is :at(chainage) { chainage } else { none }
}

// Returns none if the line doesn't begin with @.
pub fn read_mark(line: Str) -> Mark? {
  if not line.has('@') { return none }
  written = with_plain_blanks(reading_part(line))
  rest = try written.trim().strip_prefix("@")
  if rest.trim() == "?" { return :unknown }
  :at(read_chainage(rest) else return :unreadable)
}

// Reads "1240", "1+240" or "1244,5 m". Three decimals are refused, since "1.250" could be 1250 m.
pub fn read_chainage(text: Str) -> Chainage? {
  written = with_plain_blanks(text).replace(",", ".")
  (whole, decimals) = (written.trim().strip_suffix("m") else written).trim().cut('.')
  fraction = decimals else "0"
  if not is_digits(fraction) or fraction.size > 2 { return none }
  Chainage.of(try Meters.read("{try whole_meters(whole)}.{fraction}"))
}

// The digits of "1240" or "1+240".
fn whole_meters(text: Str) -> Text? {
  (first, meters) = text.cut('+')
  if not is_digits(first) { return none }
  last = meters else return first
  if is_digits(last) and last.size == 3 { "{first}{last}" } else { none }
}

fn is_digits(text: Str) -> Bool { not text.is_empty() and text.bytes.all(c => c.is_digit()) }

// Pasted text can have no-break spaces, and a file can begin with a byte-order mark.
fn with_plain_blanks(text: Str) -> Text { text.replace("\u{a0}", " ").replace("\u{feff}", " ") }

// In meters, without the unit.
pub fn chainage_text(chainage: Chainage) -> Text { hundredths_text(chainage.units) }
