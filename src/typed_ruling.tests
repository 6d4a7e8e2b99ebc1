// What an editor has typed on Post a ruling comes with her when she picks a term that's offered.
import random
import test_tabs { BrowserTab }
import server/scenarios { TestClient }
import ./account { sign_in_by_form, signed_in }
import ./desk {
  Form, editor, fill_form, form_in, grounds_field, guidance_field, list_field, opening, reporter,
  wait_until, wording_of,
}
import ./main { play }
import ./people { invited }

with scenarios, test_tabs

const offer = "Replace the wording for Harbor town"

const typed_form = Form {
  wording: "Port Varnek",
  list: "Warnek\nWarnik",
  guidance: "Two words.",
  grounds: "The mayor said so.",
  until: "2027-03-01T19:00",
}

// The replacement form has this when nothing is carried to it.
const fresh_form = Form { list: "Warnik" }

// Returns Dana and the term's id, at 15:00.
fn harbor_town() -> (TestClient, Text) {
  wait_until(15)
  dana = editor("Dana", :day)
  town = dana.send(opening("Harbor town", "Varnek", 22, dont_write: "Warnik"))
  (dana, town)
}

fn pick_offer(tab: BrowserTab) {
  tab.type("Term", "Harbor town")
  tab.click(offer)
}

test "a typed ruling comes with its editor to the replacement form, and waits for her press" {
  play(() => {
    ((dana, town), rita) = (harbor_town(), reporter())
    tab = fill_form(dana, "Harbor town", typed_form)
    tab.click("Post ruling")
    expect tab.is_visible("That term already has a ruling. Open it to propose a replacement.")
    pick_offer(tab)
    expect form_in(tab) == Form { ..typed_form, list: "Warnik\nWarnek" }
    expect tab.address() == "/terms/{town}/replace" and wording_of(rita, town) == "Varnek"
    tab.click("Post ruling")
    expect wording_of(rita, town) == "Port Varnek"
    tab.click("Propose a replacement")
    expect form_in(tab) == Form { list: "Warnik\nWarnek" }
  })
}

test "an empty expiry becomes the suggested one, Back starts afresh, and Forward doesn't" {
  play(() => {
    form = Form { wording: "Port Varnek", grounds: "The mayor said so.", until: "" }
    tab = fill_form(harbor_town().0, "Harbor town", form)
    pick_offer(tab)
    filled = Form { ..form, list: "Warnik", until: "2027-03-01T22:00" }
    expect form_in(tab) == filled
    tab.back()
    expect tab.address() == "/post" and tab.value("Term") == "" and form_in(tab) == Form {}
    tab.forward()
    expect form_in(tab) == filled
  })
}

test "the form offers the first eight terms that match, by name or by wording" {
  play(() => {
    wait_until(15)
    dana = editor("Dana", :day)
    for n in 1..=10 { _ = dana.send(opening("Pier {n}", "Berth {n}", 22)) }
    (tab, offers) = (dana.open_tab("/post"), test_tabs.css("[role=listbox] [role=option]"))
    tab.type("Term", "pier")
    expect tab.texts(offers) == List.filled_by(8, i => "Replace the wording for Pier {i + 1}")
    tab.type("Term", "berth 10")
    expect tab.texts(offers) == ["Replace the wording for Pier 10"]
  })
}

type Step = wording | list | guidance | grounds | typed_time | end_of_shift | refusal

// Each has its lines as they're typed, and then what the replacement form should have.
const lists: [(Str, Str)] = [
  ("", "Warnik"),
  ("Warnek\nWarnik\nVarneck", "Warnik\nWarnek\nVarneck"),
  (" War\u{ad}nik \n\nwarnik\nO’Varn\nO'Varn", "Warnik\nwarnik\nO’Varn"),
]

// Takes the step on Post a ruling, and notes what the replacement form should then have.
fn Step.take_in(self, tab: BrowserTab, number: Int, edit expected: Form) {
  text = if number == 0 { "" } else { "{@name} & “{number}”" }
  match self {
    :wording => {
      tab.type("Wording", text)
      expected.wording = text
    }
    :list => {
      tab.type(list_field, "")
      tab.paste(list_field, lists[number].0)
      expected.list = lists[number].1
    }
    :guidance => {
      tab.type(guidance_field, text)
      expected.guidance = text
    }
    :grounds => {
      tab.type(grounds_field, text)
      expected.grounds = text
    }
    :typed_time => {
      expected.until = "2027-03-0{number + 1}T19:05"
      tab.type("Good until", expected.until)
    }
    :end_of_shift => {
      tab.press_in("End of the Overnight shift", "enter")
      expected.until = "2027-03-02T06:00"
    }
    :refusal => {
      tab.type("Term", "Harbor town")
      tab.press_in("Post ruling", "enter")
    }
  }
}

test "whatever was last in each field is on the replacement form, even after a reload" (seed: u32) {
  set_time_limit(5m)
  play(() => {
    var rng = random.new(seed), expected = fresh_form
    tab = harbor_town().0.open_tab("/post")
    for _ in 0..rng.below(10) {
      Step.all[rng.below(Step.all.size)].take_in(tab, rng.below(lists.size), edit expected)
    }

    // Keys need no layout, so the test runs in the simulated browser.
    tab.type("Term", "Harbor town")
    tab.press("down")
    tab.press("enter")
    expect form_in(tab) == expected
    tab.reload()
    expect form_in(tab) == expected
  })
}

test "a replacement form that's opened any other way has nothing of the typed ruling" {
  play(() => {
    (dana, town) = harbor_town()
    _ = dana.send(opening("The river", "Orla", 22, dont_write: "Warnik"))
    tab = fill_form(dana, "Harbor town", typed_form)
    if each(false, true) {
      pick_offer(tab)
      tab.click("Cancel")
    } else {
      // She gives up before the form has come.
      tab.set_network(:offline)
      pick_offer(tab)
      tab.click("Changes")
      tab.set_network(:ok)
      scenarios.wait(10s)
    }

    tab.click("Wordings")
    tab.click(test_tabs.css("td .term", text: each("Harbor town", "The river")))
    tab.click("Propose a replacement")
    expect form_in(tab) == fresh_form
    tab.visit("/terms/{town}/replace")
    expect form_in(tab) == fresh_form
  })
}

test "typed grounds aren't in the address, or shown to the next person who signs in" {
  play(() => {
    _ = (harbor_town(), editor("Eve", :evening))
    (omar, omar_id) = invited("Omar", :overnight)
    tab = fill_form(omar, "Harbor town", typed_form)
    pick_offer(tab)
    address = tab.address()
    expect not address.contains("mayor")
    if each(false, true) {
      tab.click("Sign out")
    } else {
      signed_in("chief").send(Server.people.set_disabled(omar_id, true))
      scenarios.wait(1m)
    }

    sign_in_by_form(tab, "Eve", "a-password")
    for screen in [copy address, "/post"] {
      expect not tab.screen().contains("mayor")
      tab.visit(screen)
      expect tab.value(grounds_field) == ""
    }

    for area in test_tabs.TabStorageArea.all {
      expect not tab.stored_keys(area).any(key => (tab.stored(area, key) else "").contains("mayor"))
    }
  })
}
