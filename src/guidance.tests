import test_tabs { css }
import server/scenarios
import ./desk { Form, editor, fill_form, opening, replacing, reporter, wait_until }
import ./main { play }
import ./stylebook

with scenarios, test_tabs

test "guidance keeps its line breaks wherever it's shown" {
  play(() => {
    guidance = "First mention:  Port of Varnek\n\nAfter that: the port"
    tab = fill_form(editor("Dana", :day), "The port", Form { wording: "Varnek", guidance })
    tab.click("Post ruling")
    (term, rita) = (tab.address(), reporter())
    expect rita.send(Server.stylebook.entries())[0].guidance.lines().size == 2

    // A term's screen has it in the panel and on the card.
    for (address, times) in [("/", 1), (term, 2), ("/handover", 1)] {
      expect rita.open_tab(address).texts(css(".guidance-line")).join("|")
        == List.filled(times, "First mention: Port of Varnek|After that: the port").join("|")
    }
  })
}

table Gap  | text: Str {
  space    | " "
  spaces   | "  "
  tab      | "\t"
  no_break | "\u{a0}"
}

// Browsers, word processors and older systems each have their own.
table Break           | text: Str {
  feed                | "\n"
  return_and_feed     | "\r\n"
  bare_return         | "\r"
  vertical_tab        | "\u{b}"
  form_feed           | "\u{c}"
  next_line           | "\u{85}"
  line_separator      | "\u{2028}"
  paragraph_separator | "\u{2029}"
}

type WordCount = Int where 0 <= it <= 3
data TypedLine { words: WordCount, gap: Gap, is_padded: Bool, ending: Break }

test "what's saved as guidance has each typed line that has words, with one space between them" (
  lines: [TypedLine; 6],
) {
  var typed = "", wanted = List<Text>()
  for i, line in lines {
    words = List.filled_by(line.words, word => "é{i}.{word}")
    padding = if line.is_padded { line.gap.text } else { "" }
    typed.add("{padding}{words.join(line.gap.text)}{padding}{line.ending.text}")
    if not words.is_empty() { wanted.push(words.join(" ")) }
  }

  play(() => {
    dana = editor("Dana", :day)
    dana.send(replacing(dana.send(opening("The port", "Varnik", 22)), 1, "Varnek", 22, typed))
    expect dana.send(Server.stylebook.entries())[0].guidance == wanted.join("\n")
  })
}

test "the braille blank is saved as a space, in guidance and in a list" {
  play(() => {
    wait_until(15)
    dana = editor("Dana", :day)
    guidance = "Two\u{2800}\u{2800}words.\n\u{2800}\nKeep both."
    list = "Port\u{2800}Warnek\nPort Warnek\n\u{2800}"
    _ = dana.send(opening("Harbor town", "Port Varnek", 22, guidance, dont_write: list))
    saved = dana.send(Server.stylebook.entries())[0]
    expect saved.guidance == "Two words.\nKeep both." and saved.avoid == ["Port Warnek"]
  })
}

test "guidance may have 500 characters, counting its line breaks" {
  longest = "é\n".repeat(249) + "éé"
  play(() => {
    is_too_long = each(false, true)
    form = Form { wording: "Varnek", guidance: if is_too_long { longest + "é" } else { longest } }
    fill_form(editor("Dana", :day), "The port", form).click("Post ruling")
    saved = reporter().send(Server.stylebook.entries()).first()?.guidance
    expect if is_too_long { saved is none } else { saved == longest }
  })
}
