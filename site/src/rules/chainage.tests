test read_mark {
  "@ 1240"                   => some(:at(1240))
  "@1+244,5 m # after blast" => some(:at(1244.5))
  "@ 0"                      => some(:at(0))
  "@ 0+007.05m"              => some(:at(7.05))
  "@ 99+999.99"              => some(:at(99_999.99))
  " @\t1240\t\r"             => some(:at(1240))
  "\u{feff}@\u{a0}12\u{a0}m" => some(:at(12))
  "@ ?"                      => some(:unknown)
  "@? # tape lost"           => some(:unknown)
  "135/60 @ 1240"            => none
  "# @ 1240"                 => none
  "135/60"                   => none
}

const not_marks: List<Text> = [
  "@", "@ 1.250", "@ 1,240", "@ 1+24", "@ -5", "@ 100000", "@ 1240 135/60",
  "@ 100+000", "@ 1+2400", "@ +240", "@ 1+", "@ 1+240+000", "@ 1.5+240", "@ 1 240", "@ 12.", "@ .5",
  "@ 1.2.3", "@ 1.-5", "@ m", "@ 12 mm", "@ 12 km", "@ 12?", "@@ 12", "@ # 12",
  "@ 99999999999999999999999",
]

test "any other line that begins with @ is unreadable" {
  expect read_mark(each(not_marks)) == some(:unreadable)
}

test "a chainage reads back, however it's written" (chainage: Chainage) {
  (meters, hundredths) = (chainage.units / 100, (chainage.units % 100).zero_pad(2))
  in_kilometers = "{meters / 1000}+{(meters % 1000).zero_pad(3)}"
  expect read_chainage(chainage_text(chainage)) == chainage
  expect read_chainage("{each("{meters}", in_kilometers)}{each(".", ",")}{hundredths} m")
    == chainage
}

test chainage_text {
  1240   => "1240"
  1244.5 => "1244.5"
  0.05   => "0.05"
}
