// Reads one line of a notebook, which is a reading, then a reviewer's decision, then a note. Each
// part may be missing, as in `N45E 60 [dips SE] # wet`.
import ./angles { Azimuth, Compass, Degrees, Dip, turned }
import ./notation { Convention, Reading }
import ./tokens { Number, Token, split_tokens, with_decimal_points }

// Many Alpine compasses divide the circle into 400 gon.
pub table Unit | circle: Int {
  degrees      | 360
  gon          | 400
}

// O is east in German (Ost), but west in French and Italian (ouest, ovest).
pub type LetterO = unknown | east | west

// All that has to be known about a crew's habits to read what they wrote.
pub data Style { convention: Convention, unit: Unit = :degrees, letter_o: LetterO = :unknown }

pub type Problem =
  | not_a_reading
  | bearing_too_large
  | quadrant_too_wide
  | dip_too_steep
  | unknown_o
  | misfit_decision
  | not_a_mark

const decision_mark = "[dips "
const cell_marks = ascii_set("\t/\\;\"")

// The line without its note. It's empty if there's no reading on the line.
pub fn reading_part(line: Str) -> Str { line.cut('#').0.trim() }

pub fn note_part(line: Str) -> Str { (line.cut('#').1 else "").trim() }

// A decision is kept in the line itself, so it stays with its reading through any edit.
pub fn with_decision(line: Str, side: Compass) -> Text {
  decided = "{reading_part(line).cut_text(decision_mark).0.trim()} {decision_mark}{side.letters}]"
  if note_part(line).is_empty() { decided } else { "{decided} # {note_part(line)}" }
}

// Takes out the decision and the blanks before it, and leaves the rest of the line as it is.
pub fn without_decision(line: Str) -> Text {
  up_to_note = line.cut('#').0
  (before, some(rest)) = up_to_note.cut_text(decision_mark) else return line
  (_, some(after)) = rest.cut(']') else return line
  "{before.trim_end()}{after}{line[up_to_note.size..]}"
}

// Whether a number in this unit is this many degrees, to the nearest hundredth.
spec fn is_angle(number: Number, unit: Unit, angle: Degrees) -> Bool {
  tenths_of_a_degree = if unit == :gon { 9 } else { 10 }
  (angle.units * 100_000_000 - number.units * tenths_of_a_degree).abs() <= 50_000_005
}

// Whether the tokens begin with this bearing. A quadrant bearing turns from north or south toward
// its second letter.
spec fn starts_with_bearing(tokens: [Token], style: Style, bearing: Azimuth) -> Bool {
  hundredths = match tokens {
    [:word(from), :number(number), :word(toward), ..] => {
      is_eastward = toward == "E" or (toward == "O" and style.letter_o == :east)
      turn = in_degrees(number, style.unit).units * if is_eastward { 1 } else { -1 }
      if from == "N" { turn } else { 18_000 - turn }
    }
    [:number(number), ..] | [:word("N"), :number(number), ..] =>
      in_degrees(number, style.unit).units
    else => return false
  }

  bearing.units == hundredths.floor_mod(36_000)
}

// Whether a reading has the tokens' two numbers, in the convention's order and the crew's unit.
spec fn has_numbers_of(tokens: [Token], style: Style, reading: Reading) -> Bool {
  is_dip_first = style.convention == :dip_direction
  dip = if is_dip_first { tokens.first() } else { tokens.last_where(token => token is :number(_)) }
  dip is some(:number(number))
    and is_angle(number, style.unit, reading.dip)
    and starts_with_bearing(tokens[if is_dip_first { 1 } else { 0 }..], style, reading.bearing)
}

pub fn read_line(line: Str, style: Style) -> Reading {
  claim if succeeds { has_numbers_of(tokens_of(line), style, result) }

  var reading = read_tokens(tokens_of(line), style)
  if reading_part(line).cut_text(decision_mark).1 is some(rest) {
    reading.decision = compass_point(rest.strip_suffix("]") else fail Problem.not_a_reading)
  }

  reading
}

// A comma separates the two numbers, unless that would make too many of them, or the line has
// another mark for that. The mark may be a tab at either end, which is beside an empty cell.
fn tokens_of(line: Str) -> List<Token> {
  written = reading_part(line).cut_text(decision_mark).0
  has_cells = line.cut('#').0.bytes.find_in(cell_marks) is not none
  if not has_cells and two_numbers(written) is some(tokens) { return tokens }
  decimal = with_decimal_points(written) else fail Problem.not_a_reading
  two_numbers(decimal) else fail Problem.not_a_reading
}

fn two_numbers(text: Str) -> List<Token>? {
  tokens = try split_tokens(text)
  if tokens.count(token => token is :number(_)) == 2 { tokens } else { none }
}

fn read_tokens(take tokens: List<Token>, style: Style) -> Reading {
  claim if succeeds { has_numbers_of(old tokens, style, result) }

  is_dip_first = style.convention == :dip_direction
  var rest = tokens
  var dip: Dip = 0
  if is_dip_first { dip = take_dip(edit rest, style.unit) }
  bearing = take_bearing(edit rest, style)
  if not is_dip_first { dip = take_dip(edit rest, style.unit) }

  match rest {
    [] => Reading { bearing, dip }
    [:word(side)] => Reading { bearing, dip, letters: compass_point(in_english(side, style)) }
    else => fail Problem.not_a_reading
  }
}

fn take_dip(edit rest: List<Token>, unit: Unit) -> Dip {
  [:number(number), ..] = rest else fail Problem.not_a_reading
  rest.remove_range(0, 1)
  Dip.of(in_degrees(number, unit)) else fail Problem.dip_too_steep
}

// A bearing is an azimuth such as 330, the French N330, or a quadrant bearing such as N30W.
fn take_bearing(edit rest: List<Token>, style: Style) -> Azimuth {
  (bearing, length) = match rest {
    [:number(number), ..] => (azimuth(in_degrees(number, style.unit)), 1)
    [:word(from), :number(number), :word(toward), ..] =>
      (quadrant(from, in_degrees(number, style.unit), in_english(toward, style)), 3)
    [:word("N"), :number(number), ..] => (azimuth(in_degrees(number, style.unit)), 2)
    else => fail Problem.not_a_reading
  }

  rest.remove_range(0, length)
  bearing
}

fn azimuth(angle: Degrees) -> Azimuth {
  if angle == 360 { 0 } else { Azimuth.of(angle) else fail Problem.bearing_too_large }
}

fn quadrant(from: Str, angle: Degrees, toward: Str) -> Azimuth {
  // The French N120E counts from north through east, however far that goes.
  if from == "N" and toward == "E" { return azimuth(angle) }
  if angle > 90 { fail Problem.quadrant_too_wide }
  match (from, toward) {
    ("N", "W") => turned(0, -angle)
    ("S", "E") => turned(180, -angle)
    ("S", "W") => turned(180, angle)
    else => fail Problem.not_a_reading
  }
}

// Rounding a half to even gives the same answer whichever end of a quadrant it's measured from.
fn in_degrees(number: Number, unit: Unit) -> Degrees {
  claim is_angle(number, unit, result)

  scaled = number.mul_div(360, unit.circle, :half_even) else panic("scaling makes it no larger")
  Degrees.from_decimal(scaled, :half_even) else panic("Degrees has room for any Number")
}

fn in_english(word: Str, style: Style) -> Text {
  if not word.has('O') or word.bytes.any(c => c is not 'N' | 'S' | 'O') { return word }
  match style.letter_o {
    :east => word.replace("O", "E")
    :west => word.replace("O", "W")
    :unknown => fail Problem.unknown_o
  }
}

fn compass_point(letters: Str) -> Compass {
  Compass.all.first_where(point => point.letters == letters) else fail Problem.not_a_reading
}
