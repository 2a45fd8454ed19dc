// Splits a line of shorthand into its numbers and its words.

// A number as it was written, before it's known to be in degrees or in gon.
pub type Number = Decimal(9)

// A word is in capitals.
pub type Token = number(Number) | word(Text)

const digits_and_point = ascii_set("0123456789.")
const letters = ascii_set_where(c => c is 'A'..='Z')
const separators = ascii_set(" \t/\\,;\"")
const padding = ascii_set(" \t\"")
const wide_separators: List<Text> = ["°", "º", "˚", "→", "\u{a0}", "\u{feff}"]

// Returns none if the text has anything else in it, such as a minus sign.
pub fn split_tokens(text: Str) -> List<Token>? {
  var line = text.upper_ascii()
  for separator in wide_separators { line = line.replace(separator, " ") }

  var tokens = List<Token>(), at = 0, token_end = -1
  while at < line.size {
    start = at
    if line[at].is_digit() {
      at = line.bytes.skip(at, digits_and_point)
      tokens.push(:number(try read_number(line[start..at])))
      token_end = at
    } else if letters.has(line[at]) {
      at = line.bytes.skip(at, letters)
      tokens.push(:word(line[start..at]))
      token_end = at
    } else if separators.has(line[at]) or (line[at] == '-' and at == token_end) {
      // A dash that touches what's before it joins two parts, as in "135-60". Any other is a sign.
      at += 1
    } else {
      return none
    }
  }

  tokens
}

// Spreadsheets write more places than a Number has, and those are far too small to matter.
fn read_number(text: Str) -> Number? {
  (whole, some(fraction)) = text.cut('.') else return Number.read(text)
  if fraction.has('.') { return none }
  Number.read("{whole}.{fraction.first_bytes(9)}")
}

// Turns "135,5" into "135.5". A comma that has several digits after it stays a separator.
// Returns none if nothing tells the two kinds of comma apart, as in "135,60,5".
pub fn with_decimal_points(text: Str) -> Text? {
  var bytes: List<u8> = text.bytes
  var has_bare_separator = false
  for at in 1..bytes.size - 1 {
    if bytes[at] != ',' { continue }
    (before, after) = (bytes[at - 1], bytes[at + 1])
    ends_number = at + 2 == bytes.size or not bytes[at + 2].is_digit()
    if before.is_digit() and after.is_digit() and ends_number {
      bytes[at] = '.'
    } else if not padding.has(before) and not padding.has(after) {
      has_bare_separator = true
    }
  }

  pointed = bytes.utf8_lossy()
  if has_bare_separator and pointed != text { none } else { pointed }
}

expect split_tokens("n45°e-7.5") == [:word("N"), :number(45), :word("E"), :number(7.5)]
expect split_tokens("135/-60") is none and split_tokens("1.2.3") is none

expect with_decimal_points("135,5/60,5") == "135.5/60.5"
  and with_decimal_points("135,60") == "135,60"
  and with_decimal_points("135,5, 60,5") == "135.5, 60.5"
  and with_decimal_points("135,60,5") is none
