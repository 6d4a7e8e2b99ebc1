// What an editor has typed on Post a ruling comes with her when she picks a term that's offered.
import test_tabs { BrowserTab }
import server/scenarios { TestClient }
import ./desk { editor, opening, reporter, wait_until, wording_of }
import ./main { play }
import ./spellings { list_field }

with scenarios, test_tabs

const guidance_field = "Guidance for reporters (optional)"
const grounds_field = "Grounds, which only editors see (optional)"
const offer = "Replace the wording for Harbor town"

data Form {
  wording: Text = "",
  list: Text = "Warnik",
  guidance: Text = "",
  grounds: Text = "",
  until: Text = "2027-03-01T22:00",
}

fn form_in(tab: BrowserTab) -> Form {
  Form {
    wording: tab.value("Wording"),
    list: tab.value(list_field),
    guidance: tab.value(guidance_field),
    grounds: tab.value(grounds_field),
    until: tab.value("Good until"),
  }
}

// Returns Dana and the term's id, at 15:00.
fn harbor_town() -> (TestClient, Text) {
  wait_until(15)
  dana = editor("Dana", :day)
  town = dana.send(opening("Harbor town", "Varnek", 22, dont_write: "Warnik"))
  (dana, town)
}

fn fill_in(tab: BrowserTab) {
  tab.type("Term", "Harbor town")
  tab.type("Wording", "Port Varnek")
  tab.paste(list_field, "Warnek\nWarnik")
  tab.type(guidance_field, "Two words.")
  tab.type(grounds_field, "The mayor said so.")
  tab.type("Good until", "2027-03-01T19:00")
}

fn pick_offer(tab: BrowserTab) {
  tab.type("Term", "Harbor town")
  tab.click(offer)
}

test "a typed ruling comes with its editor to the replacement form, and waits for her press" {
  play(() => {
    ((dana, town), rita) = (harbor_town(), reporter())
    tab = dana.open_tab("/post")
    fill_in(tab)
    tab.click("Post ruling")
    expect tab.is_visible("That term already has a ruling. Open it to propose a replacement.")
    pick_offer(tab)
    expect form_in(tab) == Form {
      wording: "Port Varnek",
      list: "Warnik\nWarnek",
      guidance: "Two words.",
      grounds: "The mayor said so.",
      until: "2027-03-01T19:00",
    }

    expect tab.address() == "/terms/{town}/replace" and wording_of(rita, town) == "Varnek"
    tab.click("Post ruling")
    expect wording_of(rita, town) == "Port Varnek"
    tab.click("Propose a replacement")
    expect form_in(tab) == Form { list: "Warnik\nWarnek" }
  })
}
