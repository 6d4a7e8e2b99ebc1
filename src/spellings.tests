import test_tabs { BrowserTab, css }
import server/scenarios { TestClient }
import ./desk { editor, objecting, opening, replacing, reporter, wait_until }
import ./main { play }
import ./stylebook
import ./terms

with scenarios, test_tabs

const list_field = "Don't write (optional)"

fn fill_form(author: TestClient, term: Str, wording: Str, dont_write: Str) -> BrowserTab {
  tab = author.open_tab("/post")
  tab.type("Term", term)
  tab.type("Wording", wording)
  tab.paste(list_field, dont_write)
  tab.type("Guidance for reporters (optional)", "The council's spelling.")
  tab.type("Good until", "2027-03-01T22:00")
  tab
}

// Dana posts this by the form, at 15:00. Returns the term's address.
fn open_harbor_town() -> Text {
  wait_until(15)
  typed = "Varneck\n\n Varneck \nWarnek\nvarnek"
  tab = fill_form(editor("Dana", :day), "Harbor town", "Varnek", typed)
  tab.click("Post ruling")
  tab.address()
}

test "a reporter sees a ruling's list on its card" {
  play(() => {
    (town, rita) = (open_harbor_town(), reporter())
    for address in [town, "/handover"] {
      expect rita.open_tab(address).texts(css(".dont-write"))
        == ["Don't write: Varneck · Warnek · varnek"]
    }
  })
}

test "lines are tidied, and those that look the same count as one" {
  expect spellings_in(" Port \u{a0}Varnek\r\n\u{200b}\nPort Var\u{ad}nek\u{2028}port varnek")
    == ["Port Varnek", "port varnek"]
  expect spellings_in("O’Neil\nO'Neil\nMaršík\nMars\u{30c}i\u{301}k") == ["O’Neil", "Maršík"]
}

test "a list may have its wording with other capitals or accents, but not as it looks" {
  expect read_list("MARŠÍK\nMarsik", "Maršík") == ["MARŠÍK", "Marsik"]
  expect read_list(each(" Maršík\u{200e}", "Marsik\nMars\u{30c}i\u{301}k"), "Maršík") fails _
}

fn numbered(count: Size, length: Size) -> List<Text> {
  List.filled_by(count, i => "{i.zero_pad(2)}{"é".repeat(length - 2)}")
}

test "a list that's refused makes no term, and leaves the form as it was typed" {
  (typed, message) = each(
    (
      "Dockers’ union",
      "“Dockers’ union” is this ruling's own wording, so it can't be on the list.",
    ),
    (numbered(21, 5).join("\n"), "List up to 20 spellings. This has 21."),
    ("Dockers\n\n{numbered(1, 161)[0]}", "Keep each spelling to 160 characters."),
  )

  play(() => {
    wait_until(15)
    dana = editor("Dana", :day)
    tab = fill_form(dana, "The union", "Dockers' union", typed)
    tab.click("Post ruling")
    expect tab.texts(css(".field-error")) == [message]
    expect dana.send(Server.stylebook.entries()).is_empty()
    expect tab.value("Term") == "The union" and tab.value("Wording") == "Dockers' union"
    expect tab.value(list_field) == typed and tab.value("Good until") == "2027-03-01T22:00"
    expect tab.value("Guidance for reporters (optional)") == "The council's spelling."
  })
}

test "a list may have 20 spellings of 160 characters, not counting repeats or padding" {
  longest = numbered(20, 160)
  play(() => {
    wait_until(15)
    dana = editor("Dana", :day)
    tab = fill_form(dana, "The union", "Dockers' union", " {longest.join(" \n")}\n{longest[0]}")
    tab.click("Post ruling")
    id = dana.send(Server.stylebook.entries())[0].id
    expect dana.send(Server.terms.detail(id)).rulings[0].dont_write == longest
  })
}

test "who objected before goes by the wording, whatever the lists have" {
  play(() => {
    (dana, eve) = (editor("Dana", :day), editor("Eve", :evening))
    town = dana.send(opening("Harbor town", "Varnek", 22, dont_write: "Varneck"))
    eve.send(objecting(town, 1))
    dana.send(replacing(town, 1, "Varnek", 22, dont_write: "Warnek"))
    dana.send(replacing(town, 2, "Varnik", 22, dont_write: "Varneck"))
    cards = dana.send(Server.terms.detail(town)).rulings
    expect cards.map(card => card.objected_before.size) == [0, 1, 0]
  })
}
