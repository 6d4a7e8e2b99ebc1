import test_tabs { css }
import server/scenarios { TestClient, becomes_true }
import ./desk {
  Form, editor, fill_form, form_in, list_field, objecting, open_harbor_town, opening, replacing,
  report_on, reporter, supporting, wait_until,
}
import ./main { play }
import ./stylebook
import ./terms

with scenarios, test_tabs

test "a reporter sees a ruling's list on its card" {
  play(() => {
    (town, rita) = (open_harbor_town(), reporter())
    for address in [town, "/handover"] {
      expect rita.open_tab(address).texts(css(".dont-write"))
        == ["Don't write: Varneck · Warnek · varnek"]
    }
  })
}

fn not_lines(reader: TestClient) -> List<Text> {
  tab = reader.open_tab("/")
  lines = tab.texts(css(".avoid"))
  tab.close()
  lines
}

test "Wordings, the search, the form and Check copy treat a listed spelling as an old wording" {
  play(() => {
    _ = open_harbor_town()
    (eve, rita) = (editor("Eve", :evening), reporter())
    _ = eve.send(opening("The river", "Orla", 22))
    tab = rita.open_tab("/")
    expect tab.texts(css(".avoid")) == ["Not: Varneck · Warnek · varnek"]
    tab.type("Find a term or any spelling", "warnek")
    expect becomes_true(2s, () => tab.texts(css("td .term")) == ["Harbor town"])

    form = eve.open_tab("/post")
    form.type("Term", "warnek")
    expect form.is_visible("Replace the wording for Harbor town")
    expect report_on(rita.open_tab("/check"), "Varneck, WARNEK, varnek, VARNEK, Varnecker").marks
      == ["Varneck", "WARNEK", "varnek"]
  })
}

test "a list lapses and returns with its ruling" {
  play(() => {
    wait_until(15)
    (dana, rita) = (editor("Dana", :day), reporter())
    town = dana.send(opening("Harbor town", "Varnik", 22, dont_write: "Varnek\nWarnik"))
    for name in ["Eve", "Eli"] { _ = editor(name, :evening).send(supporting(town, 1)) }
    form = dana.open_tab("/terms/{town}/replace")
    expect form.value(list_field) == "Varnek\nWarnik"
    form.type("Wording", "Varnek")
    form.type(list_field, "Varneck")
    form.type("Good until", "2027-03-01T16:00")
    form.click("Post ruling")
    form.close()
    expect not_lines(rita) == ["Not: Varneck · Varnik"]
    early = rita.open_tab("/check")
    expect report_on(early, "Varneck or Warnik").marks == ["Varneck"]
    early.close()

    wait_until(16)
    expect not_lines(rita) == ["Not: Varnek · Warnik"]
    expect report_on(rita.open_tab("/check"), "Varneck or Warnik").marks == ["Warnik"]
  })
}

test "an old wording that's on the list is shown once, as the list has it" {
  play(() => {
    dana = editor("Dana", :day)
    union = dana.send(opening("The union", "Dockers' union", 22))
    dana.send(replacing(union, 1, "dockers", 22))
    dana.send(replacing(union, 2, "UDW", 22, dont_write: "Dockers\nDockers’ union"))
    expect dana.send(Server.stylebook.entries())[0].avoid
      == ["Dockers", "Dockers’ union", "dockers"]
  })
}

test "the replacement form starts with the list in force, or else the newest, and keeps it" {
  play(() => {
    dana = editor("Dana", :day)
    town = dana.send(opening("Harbor town", "Varnik", 11, dont_write: "Warnik"))
    dana.send(replacing(town, 1, "Varnek", 10, dont_write: "Warnek"))
    scenarios.wait(59m)
    early = dana.open_tab("/terms/{town}/replace")
    wait_until(10)
    expect becomes_true(5s, () => early.texts(css(".current .wording")) == ["Varnik"])
    expect early.value(list_field) == "Warnek"
    early.close()
    later = dana.open_tab("/terms/{town}/replace")
    expect later.value(list_field) == "Warnik"
    later.close()

    wait_until(11)
    expect report_on(dana.open_tab("/check"), "Varnik Warnik Varnek Warnek").marks
      == ["Varnik", "Varnek"]
    form = dana.open_tab("/terms/{town}/replace")
    is_cleared = each(false, true)
    if is_cleared { form.type(list_field, "") }
    form.type("Wording", "Varnek")
    form.reload()
    form.click("Post ruling")
    expect dana.send(Server.terms.detail(town)).rulings.map(card => card.dont_write.join(" "))
      == [if is_cleared { "" } else { "Warnek" }, "Warnek", "Warnik"]
  })
}

test "a form that's stopped by a colleague's post keeps its list, and the next starts afresh" {
  play(() => {
    (dana, eve) = (editor("Dana", :day), editor("Eve", :evening))
    town = dana.send(opening("Harbor town", "Varnik", 22, dont_write: "Warnik"))
    tab = dana.open_tab("/terms/{town}/replace")
    tab.type("Wording", "Varnek")
    tab.type(list_field, "Warnik\nWarnek")
    eve.send(replacing(town, 1, "Port Varnik", 22, dont_write: "Port Warnik"))
    scenarios.wait(each(0s, 3s))
    tab.click("Post ruling")
    expect tab.value(list_field) == "Warnik\nWarnek" and tab.value("Wording") == "Varnek"
    tab.click("Post ruling")
    eve.send(replacing(town, 3, "Old Varnek", 22, dont_write: "Old Warnek"))
    if each(false, true) { tab.back() } else { tab.click("Propose a replacement") }
    scenarios.wait(3s)
    expect tab.value(list_field) == "Old Warnek"
  })
}

test "lines are tidied, and those that look the same count as one" {
  expect spellings_in(" Port \u{a0}Varnek\r\n\u{200b}\nPort Var\u{ad}nek\u{2028}port varnek")
    == ["Port Varnek", "port varnek"]
  expect spellings_in("O’Neil\nO'Neil\nMaršík\nMars\u{30c}i\u{301}k") == ["O’Neil", "Maršík"]
}

test "a list may have its wording with other capitals or accents, but not as it looks" {
  expect read_list("MARŠÍK\nMarsik", "Maršík") == ["MARŠÍK", "Marsik"]
  expect read_list(each(" Maršík\u{200e}", "Marsik\nMars\u{30c}i\u{301}k"), "Maršík") fails _
}

fn numbered(count: Size, length: Size) -> List<Text> {
  List.filled_by(count, i => "{i.zero_pad(2)}{"é".repeat(length - 2)}")
}

test "a list that's refused makes no term, and leaves the form as it was typed" {
  (typed, message) = each(
    (
      "Dockers’ union",
      "“Dockers’ union” is this ruling's own wording, so it can't be on the list.",
    ),
    (numbered(21, 5).join("\n"), "List up to 20 spellings. This has 21."),
    ("Dockers\n\n{numbered(1, 161)[0]}", "Keep each spelling to 160 characters."),
  )

  play(() => {
    wait_until(15)
    dana = editor("Dana", :day)
    form = Form { wording: "Dockers' union", list: typed, guidance: "The council's spelling." }
    tab = fill_form(dana, "The union", form)
    tab.click("Post ruling")
    expect tab.texts(css(".field-error")) == [message]
    expect dana.send(Server.stylebook.entries()).is_empty()
    expect tab.value("Term") == "The union" and form_in(tab) == form
  })
}

test "a list may have 20 spellings of 160 characters, not counting repeats or padding" {
  longest = numbered(20, 160)
  play(() => {
    wait_until(15)
    dana = editor("Dana", :day)
    list: Text = " {longest.join(" \n")}\n{longest[0]}"
    tab = fill_form(dana, "The union", Form { wording: "Dockers' union", list })
    tab.click("Post ruling")
    id = dana.send(Server.stylebook.entries())[0].id
    expect dana.send(Server.terms.detail(id)).rulings[0].dont_write == longest
  })
}

test "who objected before goes by the wording, whatever the lists have" {
  play(() => {
    (dana, eve) = (editor("Dana", :day), editor("Eve", :evening))
    town = dana.send(opening("Harbor town", "Varnek", 22, dont_write: "Varneck"))
    eve.send(objecting(town, 1))
    dana.send(replacing(town, 1, "Varnek", 22, dont_write: "Warnek"))
    dana.send(replacing(town, 2, "Varnik", 22, dont_write: "Varneck"))
    cards = dana.send(Server.terms.detail(town)).rulings
    expect cards.map(card => card.objected_before.size) == [0, 1, 0]
  })
}
