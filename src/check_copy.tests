import test_tabs { BrowserTab, css }
import server/scenarios
import ./account { signed_in }
import ./desk { editor, opening, replacing, reporter, supporting, wait_until }
import ./main { play }
import ./spellings { open_harbor_town }

with scenarios, test_tabs

fn rita_checks(story: Str) -> BrowserTab {
  tab = reporter().open_tab("/check")
  tab.type("Your story", story)
  tab
}

test "words that are wrong under two terms get advice from both, and one mark" {
  play(() => {
    wait_until(15)
    dana = editor("Dana", :day)
    port = dana.send(opening("Event at the port", "blast", 16))
    dana.send(replacing(port, 1, "explosion", 22))
    wait_until(16)
    _ = editor("Eve", :evening)
      .send(opening("Quarry accident", "rockfall", 22, dont_write: "blast"))
    tab = rita_checks("The blast")
    expect tab.texts(css("mark")) == ["blast"] and tab.is_visible("1 wording to look at")
    expect tab.texts(css(".advice"))
      == ["For “blast” (once), write explosion", "For “blast” (once), write rockfall"]
  })
}

test "each term gets one piece of advice, with its wrong forms and its guidance" {
  play(() => {
    _ = open_harbor_town()
    port = opening("Event at the port", "explosion", 22, dont_write: "bombing\nbombings")
    _ = signed_in("Dana").send(port)
    story = "Two bombings hit Varneck. Warnek and Varneck police called one a bombing."
    tab = rita_checks(story)
    expect tab.texts(css("mark")) == ["bombings", "Varneck", "Warnek", "Varneck", "bombing"]
    expect tab.is_visible("5 wordings to look at") and tab.texts(css(".proof")) == [story]
    expect tab.texts(css(".advice")) == [
      "For “bombings” (once), “bombing” (once), write explosion",
      "For “Varneck” (twice), “Warnek” (once), write Varnek",
    ]

    expect tab.texts(css(".list a")) == ["Event at the port", "Harbor town"]
    expect tab.texts(css("li:last-child .guidance-line")) == ["The council's spelling."]
    tab.type("Your story", "Warnek, Warnek, Warnek")
    expect tab.texts(css(".advice")) == ["For “Warnek” (3 times), write Varnek"]
  })
}
