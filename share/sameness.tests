// Marks each of the six that takes these texts as one, as the table in sameness.stet does.
fn row_for(a: Str, b: Str) -> Text {
  [
    appearance(a) == appearance(b),
    spelling_of(a) == spelling_of(b),
    name_key(a) == name_key(b),
    strict_name_key(a) == strict_name_key(b),
    search_key(a) == search_key(b),
    story_key(a) == story_key(b),
  ]
    .map(is_same => Text(if is_same { "x" } else { "." }))
    .join("")
}

test row_for {
  "Varnek", "\u{200e}Var\u{ad}nek"     => "xxxxxx"
  "Varnek", "Var\u{1}nek"              => "xxx.xx"
  "Varnek", "Var\u{200c}nek"           => "..xx.x"
  "Port Varnek", "Port \u{2003}Varnek" => "xxxxx."
  "Port Varnek", "Port\u{2800}Varnek"  => "xxx.xx"
  "한", "\u{1112}\u{1161}\u{11ab}"     => "xxxxx."
  "al-Qaida", "al\u{2011}Qaida"        => "xxx.xx"
  "O'Neil", "O’Neil"                   => ".xx.xx"
  "'A' \"B\"", "‘A' “B”"               => "..x.xx"
  "A-B-C", "A–B—C"                     => "..x.xx"
  "Varnek", "VARNEK"                   => "..xxxx"
  "Diyarbakır", "Diyarbakir"           => "..x.xx"
  "Maršík", "Marsik"                   => "....xx"
  "Varnek", "Var nek"                  => "......"
}

expect appearance("\u{feff}Ilse\u{a0} Mars\u{30c}i\u{301}k\u{200e}") == "Ilse Maršík"
expect appearance("al\u{2011}Qae\u{ad}da") == "al-Qaeda"
expect appearance(each("Marsik", "maršík", "Mar šík", "Mar\u{200c}šík")) != appearance("Maršík")

test "no letter in Unicode makes another name by its case, and an accent still does" {
  for code in 0..0x2_0000 {
    name = "a{Char.of(code) else continue}b"
    for recased in [unicode.upper(name), unicode.lower(name)] {
      expect (name, name_key(recased)) == (name, name_key(name))
    }
  }

  expect name_key(each("í", "Î", "ï", "ż", "l")) != name_key(each("i", "z"))
}
