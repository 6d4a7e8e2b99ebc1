// What may touch a form in a story.
import text_search { Span }
import ./copy_check { flagged, marks_in, ruled }

test "a spelling is flagged right after an emoji, on the name alone" {
  entries = [ruled("Kyiv", ["Kiev"])]
  expect flagged("⚡\u{fe0f}Kiev was hit", entries) == ["Kiev"]
  expect flagged("▶\u{fe0f}KIEV (Reuters)", entries) == ["KIEV"]
  expect flagged("⚠\u{fe0f}Kiev", entries) == ["Kiev"]
  expect flagged("⚡\u{fe0f}Kievan Rus", entries).is_empty()
  expect flagged("Ki\u{ad}ev", entries) == ["Ki\u{ad}ev"]
}

test "a digit may touch a form's symbol" {
  entries = [ruled("U.S.", ["US"]), ruled("percent", ["%"]), ruled("US$", [])]
  story = "US$5 million, up 5% in the US"
  expect marks_in(story, entries).map(it => (it.span.start, it.text)) == [(18, "%"), (27, "US")]
  expect flagged("US5", entries).is_empty()
}

test "a control character in a story doesn't join a spelling to the next word" {
  expect flagged("of\u{1}Kiev\u{1}and Kiev\u{2800}too", [ruled("Kyiv", ["Kiev"])])
    == ["Kiev", "Kiev"]
}

fn characters_with(property: Str) -> List<Char> {
  ranges = unicode.property_ranges(property) else panic("Unicode has that property")
  var characters = List<Char>()
  for i in 0..ranges.size by 2 {
    for code in ranges[i]..=ranges[i + 1] {
      if Char.of(code) is some(char) { characters.push(char) }
    }
  }

  characters
}

// A digit, "#" or "*" is an emoji only as a keycap.
fn all_emoji() -> List<Text> {
  joined: List<Text> = [
    "❤\u{fe0f}\u{200d}🔥",
    "🏃\u{200d}♀\u{fe0f}",
    "👍🏽",
    "🇺🇦",
    "🏴\u{e0067}\u{e007f}",
  ]
  joined + characters_with("Emoji").flat_map(char => {
    keycap = if Int(char) < 128 { "\u{20e3}" } else { "" }
    List.filled_by(3, i => "{char}{["", "\u{fe0e}", "\u{fe0f}"][i]}{keycap}")
  })
}

test "no emoji is part of the word beside it" {
  entries = [ruled("Kyiv", ["Kiev", "1"]), ruled("chicken Kiev", [])]
  for emoji in all_emoji() {
    story = "a{emoji}Kiev{emoji}Kievan{emoji}chicken Kiev{emoji}Kyiv{emoji}"
    start = 1 + emoji.size
    expect (emoji, marks_in(story, entries).map(mark => mark.span))
      == (emoji, [Span { start, end: start + 4 }])
  }
}

table Sort | samples: [Str] {
  letter   | ["x", "é", "e\u{301}", "ж", "港", "Ⅷ"]
  digit    | ["5", "٣"]
  symbol   | ["$", "%", ".", "+", "’", "€", "⚡\u{fe0f}", "7\u{fe0f}\u{20e3}"]
  space    | [" ", "\n"]
}

table may_touch(edge: Sort, neighbor: Sort) -> Bool {
  _       | :symbol or :space => true
  :symbol | :digit            => true
  _       | _                 => false
}

// The form has `edge` at one end, and `neighbor` touches that end.
fn expect_found(is_found: Bool, edge: Str, neighbor: Str, is_at_start: Bool) {
  for padding in ["", "\u{200e}"] {
    form = if is_at_start { "{padding}{edge}q US" } else { "US q{edge}{padding}" }
    plain = if is_at_start { "{edge}q US" } else { "US q{edge}" }
    story = if is_at_start { "{neighbor}{plain}" } else { "{plain}{neighbor}" }
    if_wrong = marks_in(story, [ruled(none, [form])]).size
    if_right = marks_in(story, [ruled(form, []), ruled("U.S.", ["US"])]).size
    expect (story, if_wrong, if_right) == if is_found { (story, 1, 0) } else { (story, 0, 1) }
  }
}

test "a form, right or wrong, is found just where its neighbor may touch its end" {
  (edge, neighbor) = (each(Sort.letter, Sort.digit, Sort.symbol), each(Sort.all))
  for last in edge.samples {
    for next in neighbor.samples {
      for is_at_start in [false, true] {
        expect_found(may_touch(edge, neighbor), last, next, is_at_start)
      }
    }
  }
}
