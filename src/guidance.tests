import test_tabs { css }
import server/scenarios
import ./desk { editor, opening, reporter }
import ./main { play }
import ./stylebook

with scenarios, test_tabs

// Dana posts this guidance by the form. Returns her term's address.
fn post_guidance(typed: Str) -> Text {
  tab = editor("Dana", :day).open_tab("/post")
  tab.type("Term", "The port")
  tab.type("Wording", "Varnek")
  tab.paste("Guidance for reporters (optional)", typed)
  tab.click("Post ruling")
  tab.address()
}

test "guidance keeps its line breaks wherever it's shown" {
  play(() => {
    term = post_guidance("First mention:  Port of Varnek\n\nAfter that: the port")
    rita = reporter()
    expect rita.send(Server.stylebook.entries())[0].guidance.lines().size == 2

    // A term's screen has it in the panel and on the card.
    for (address, times) in [("/", 1), (term, 2), ("/handover", 1)] {
      expect rita.open_tab(address).texts(css(".guidance-line")).join("|")
        == List.filled(times, "First mention: Port of Varnek|After that: the port").join("|")
    }
  })
}
