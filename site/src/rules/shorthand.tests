import ./angles { angle_text, nearest_point }
import ./notation { Meaning, interpret }
import ./plane { Plane }

const clar = Style { convention: :direction_dip }
const lettered = Style { convention: :lettered }

fn meaning(line: Str, style: Style) -> Meaning {
  interpret(read_line(line, style), style.convention)
}

test "the separators that crews and spreadsheets use" {
  line = each(
    "135/60",
    "135 60",
    "135,60",
    "135; 60",
    "135\t60",
    "135-60",
    "135°/60°",
    "135º/60º",
    "135˚ 60˚",
    "135\\60",
    "135→60",
    "135\u{a0}60",
    " 135.0/60 # wet",
  )
  expect read_line(line, clar) == Reading { bearing: 135, dip: 60 }
}

test "decimal commas, and the many places of a spreadsheet" {
  expect read_line("135,5/60,5", clar) == Reading { bearing: 135.5, dip: 60.5 }
  expect read_line("135,5", clar) == Reading { bearing: 135, dip: 5 }
  expect read_line("135.456789012345 59.999", clar) == Reading { bearing: 135.46, dip: 60 }
}

test "a third column isn't taken for a decimal place" {
  expect read_line(each("1,45,8", "135,5,60", "135,60,2", "N45E,60,2"), clar) fails :not_a_reading
}

test "a decimal comma beside an empty cell doesn't make two numbers" {
  line = each("135,5;", ";60,5", "135,5/", "\"135,5\",\"\"", "135,5\t\tSE")
  expect read_line(line, clar) fails :not_a_reading
}

test "strikes with letters" {
  line = each(
    "045/60SE",
    "N45E 60SE",
    "s45w/60 se",
    "N45°E, 60°S",
    "N45E60ESE",
    "N225 60SE",
    "N225E 60E",
  )
  expect meaning(line, lettered) == :one(Plane(135, 60))
}

test "each quadrant counts from its own end" {
  expect ["N30E 9", "S30E 9", "S30W 9", "N30W 9", "N0W 9", "360 9"].map(
    line => read_line(line, lettered).bearing
  ) == [30, 150, 210, 330, 0, 0]
}

test "gon are converted, for the dip too" {
  in_gon = Style { ..clar, unit: :gon }
  expect read_line("150/100", in_gon) == Reading { bearing: 135, dip: 90 }
  expect read_line("400/50.5", in_gon) == Reading { bearing: 0, dip: 45.45 }
  expect read_line("150/101", in_gon) fails :dip_too_steep
}

test "a bearing in gon is rounded the same way from either end of its quadrant" {
  in_gon = Style { ..lettered, unit: :gon }
  (quadrant, plain) = each(("S0.05E", "199.95"), ("N0.15W", "399.85"), ("S99.75W", "299.75"))
  expect read_line("{quadrant} 60", in_gon) == read_line("{plain} 60", in_gon)
}

test "each limit is allowed, and a hundredth more isn't" {
  expect read_line("360/90", clar) == Reading { bearing: 0, dip: 90 }
  expect read_line("N90W 60", lettered).bearing == 270
  expect read_line("360.01/90", clar) fails :bearing_too_large
  expect read_line("360/90.01", clar) fails :dip_too_steep
  expect read_line(
    each("N90.01W 60", "S90.01W 60", "S90.01E 60"),
    lettered,
  ) fails :quadrant_too_wide
}

test "the letter O isn't read until its language is known" {
  expect read_line("000/60 O", lettered) fails :unknown_o
  expect read_line("N30O 60N", lettered) fails :unknown_o
  expect meaning("000/60 O", Style { ..lettered, letter_o: :east }) == :one(Plane(90, 60))
  expect meaning("N30O 60SO", Style { ..lettered, letter_o: :west }) == :one(Plane(240, 60))
  expect read_line("000/60 open", lettered) fails :not_a_reading
}

test "mistakes are refused, and never bent into range" {
  expect read_line("135/91", clar) fails :dip_too_steep
  expect read_line("135/60", Style { convention: :dip_direction }) fails :dip_too_steep
  expect read_line("361/60", clar) fails :bearing_too_large
  expect read_line("N95W 60S", lettered) fails :quadrant_too_wide
  line = each(
    "135",
    "-10/45",
    "135/-60",
    "12 135 60",
    "135/60 SE NW",
    "E45N 60",
    "dip,dir",
    "135/60 [dips",
    "1e3/5",
    "99999999999999999999/5",
  )
  expect read_line(line, clar) fails :not_a_reading
}

test "a line with its parts in the wrong places is refused" {
  expect read_line(
    each("135/60 [dips SE", "135/60 [dips up]", "SE 135/60"),
    clar,
  ) fails :not_a_reading
  expect read_line("N45E 60", Style { convention: :dip_direction }) fails :not_a_reading
}

test "each of the sixteen points is read as its own direction" {
  letters = "N NNE NE ENE E ESE SE SSE S SSW SW WSW W WNW NW NNW".words().list()
  at = each(0..16)
  reading = read_line("135/60 {letters[at]} [dips {letters[15 - at]}]", clar)
  expect reading.letters?.azimuth.units == 2250 * at
  expect reading.decision?.azimuth.units == 2250 * (15 - at)
}

test "a decision goes before the note, and replaces an earlier one" {
  once = with_decision("N45E 60 # wet # open", :south_east)
  expect once == "N45E 60 [dips SE] # wet # open"
  expect with_decision(once, :north_west) == "N45E 60 [dips NW] # wet # open"
  expect meaning(once, lettered) == :one(Plane(135, 60))
}

test without_decision {
  "045/60 [dips SE] # wet"               => "045/60 # wet"
  " N45E\t60 S[dips SE]#wet  # open\r"   => " N45E\t60 S#wet  # open\r"
  "045/60 [dips SE]\r"                   => "045/60\r"
  "045/60 [dips SE] # was [dips NW] too" => "045/60 # was [dips NW] too"
  "045/60 # was [dips NW]"               => "045/60 # was [dips NW]"
}

fn quadrant_text(bearing: Azimuth) -> Text {
  if bearing <= 90 { return "N{angle_text(bearing)}E" }
  if bearing <= 180 { return "S{angle_text(180 - bearing)}E" }
  if bearing <= 270 { "S{angle_text(bearing - 180)}W" } else { "N{angle_text(360 - bearing)}W" }
}

test "every way of writing a plane reads back as that plane" (direction: Azimuth, dip: Dip) {
  expected = Meaning.one(Plane(direction, dip))
  (right, left) = (turned(direction, -90), turned(direction, 90))
  side = nearest_point(direction).letters

  expect meaning("{direction}/{dip}", clar) == expected
  expect meaning("{dip}/{direction}", Style { convention: :dip_direction }) == expected
  expect meaning("{dip}/{quadrant_text(direction)}", Style { convention: :dip_direction })
    == expected
  expect meaning("{right}/{dip}", Style { convention: :right_hand }) == expected
  expect meaning("{left}/{dip}", Style { convention: :left_hand }) == expected
  for strike in [right, left] {
    expect meaning("{strike}/{dip}{side}", lettered) == expected
    expect meaning("N{strike} {dip}{side}", lettered) == expected
    expect meaning("{quadrant_text(strike)} {dip}{side}", lettered) == expected
  }
}

test "no text makes the reader panic" (line: Text, style: Style) {
  _ = read_line(line, style) catch _ { return }
}

// How a spreadsheet writes a row.
table Dialect     | separator: Str | point: Str | quote: Str {
  commas          | ","            | "."        | ""
  semicolons      | ";"            | ","        | ""
  quoted          | ","            | ","        | "\""
  tabs            | "\t"           | "."        | ""
  tabs_and_commas | "\t"           | ","        | ""
}

test "a spreadsheet's row is read if it has just two numbers, and then as those two" (
  dialect: Dialect,
  first: u16?,
  second: u16?,
  third: u16?,
) {
  // Each cell is empty, or has a number that would do for a bearing or a dip.
  cells = [first, second, third].map(cell => cell.map(n => Degrees.units(10 * (n % 901))))
  line = cells
    .map(cell => {
      written = cell.map(angle => angle_text(angle).replace(".", dialect.point)) else ""
      "{dialect.quote}{written}{dialect.quote}"
    })
    .join(dialect.separator)

  if cells.filter_map(cell => cell) is [bearing, dip] {
    expect read_line(line, clar) == Reading { bearing, dip }
  } else {
    expect read_line(line, clar) fails :not_a_reading
  }
}
