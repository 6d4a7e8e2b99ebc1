fn finds(typed: Str, text: Str) -> Bool {
  (read_phrase(typed) else panic("that's too short")).is_in(text)
}

test "a phrase has to come as one run, and may be part of a word" {
  expect finds(each("harbor master", "bor mas", "The", "us."), "The harbor master told us.")
  expect not finds(
    each("master harbor", "harbor told", "harbormaster", "har bor", "told us.!"),
    "The harbor master told us.",
  )
}

test "capitals, accents and the kind of quote or dash are ignored, on either side" {
  forms: List<Text> = ["Šimon's co-op", "S\u{30c}IMON’S CO–OP", "simon's co\u{2011}op"]
  expect forms.all(typed => forms.all(text => finds(typed, text)))
  expect finds("ΟΔΟΣ", "οδός") and finds("GIESSEN", "Gießen")
  expect finds("\u{1112}\u{1161}\u{11ab}국어", "한국어")
}

test "any spaces or line breaks count as one space, and as none at either end" {
  gap = each(" ", "   ", "\n", "\r\n\r\n", "\t", "\u{a0}", " \u{2028} ", " \u{200e} ")
  expect finds("cause until", "a cause{gap}until police")
  expect finds("{gap}cause{gap}until{gap}", "because untilled")
  expect not finds("causeuntil", "a cause{gap}until police")
}

test "a hidden character doesn't hide a name" {
  expect finds("harbor master", "har\u{ad}bor\u{200f} mas\u{200b}ter")
  expect finds("\u{feff}harbor\u{200e}", "The harbor master")
}

test "it takes three characters, not counting what's ignored" {
  expect read_phrase(each("dep", " dep ", "a b", "港口长", "e\u{301}te\u{301}")) is not none
  expect read_phrase(each("", "     ", "de", " de ", "éé", "ße", "e\u{301}e\u{301}")) is none
  expect read_phrase(each("\u{301}\u{301}\u{301}", "de\u{200b}", "\u{ad} \u{ad} \u{ad}")) is none
}

test "whatever a search ignores is ignored as a word of its own too, on either side" {
  for code in 0..0x1_0000 {
    stray = Char.of(code) else continue
    if not finds("har{stray}bor", "harbor") { continue }
    expect (stray, finds("{stray} the {stray} {stray} harbor {stray}", "The harbor"))
      == (stray, true)
    expect (stray, finds("the harbor", "The {stray} harbor")) == (stray, true)
    expect (stray, read_phrase("{stray} de {stray}") is none) == (stray, true)
  }
}
