// What may touch a form in a story.
import text_search { Span }
import ./copy_check { problems_in, ruled }

fn characters_with(property: Str) -> List<Char> {
  ranges = unicode.property_ranges(property) else panic("Unicode has that property")
  var characters = List<Char>()
  for i in 0..ranges.size by 2 {
    for code in ranges[i]..=ranges[i + 1] {
      if Char.of(code) is some(char) { characters.push(char) }
    }
  }

  characters
}

// A digit, "#" or "*" is an emoji only as a keycap.
fn all_emoji() -> List<Text> {
  joined: List<Text> = [
    "❤\u{fe0f}\u{200d}🔥",
    "🏃\u{200d}♀\u{fe0f}",
    "👍🏽",
    "🇺🇦",
    "🏴\u{e0067}\u{e007f}",
  ]
  joined + characters_with("Emoji").flat_map(char => {
    keycap = if Int(char) < 128 { "\u{20e3}" } else { "" }
    List.filled_by(3, i => "{char}{["", "\u{fe0e}", "\u{fe0f}"][i]}{keycap}")
  })
}

test "no emoji is part of the word beside it" {
  entries = [ruled("Kyiv", ["Kiev", "1"]), ruled("chicken Kiev", [])]
  for emoji in all_emoji() {
    story = "a{emoji}Kiev{emoji}Kievan{emoji}chicken Kiev{emoji}Kyiv{emoji}"
    start = 1 + emoji.size
    expect (emoji, problems_in(story, entries).map(mark => mark.span))
      == (emoji, [Span { start, end: start + 4 }])
  }
}
