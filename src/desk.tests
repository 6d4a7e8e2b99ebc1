// What the scenes share, apart from the starter's `play`, `signed_in` and `invited`, and the two
// sample desks in busy_desk.tests and port_desk.tests. A scene starts on Monday, March 1, 2027,
// just after 09:00 UTC.
import calls { ExportCall, Seen }
import test_tabs { BrowserTab, css }
import time
import server/scenarios { TestClient }
import ../share/kinds { Kind }
import ../share/shifts { Shift }
import ../share/statuses { Status }
import ./discussion
import ./people { invited }
import ./posting { Proposal }
import ./state { RulingId }
import ./stylebook
import ./voting { Ballot }

// ## People and time

pub fn editor(name: Str, shift: Shift) -> TestClient { invited(name, shift).0 }
pub fn reporter() -> TestClient { invited("Rita").0 }

// An hour past 23 is on a later day.
pub fn monday_at(hour: Int) -> Moment {
  (time.parse("2027-03-01T00:00:00Z") else panic("that's a valid time")) + 1h * hour
}

pub fn wait_until(hour: Int) { scenarios.wait(monday_at(hour) - Clock.now()) }

// ## Calls

// The ruling expires `minutes` after the hour `until`.
pub fn opening(
  term: Str,
  wording: Str,
  until: Int,
  guidance: Str = "",
  dont_write: Str = "",
  grounds: Text? = none,
  kind: Kind = :place,
  minutes: Int = 0,
) -> ExportCall<Text> {
  expires_at = monday_at(until) + 1m * minutes
  proposal = Proposal { wording, dont_write, guidance, grounds, expires_at }
  Server.posting.open_term(term, kind, proposal)
}

// `latest` is the number of the newest ruling that the editor has seen.
pub fn replacing(
  term_id: Str,
  latest: Int,
  wording: Str,
  until: Int,
  guidance: Str = "",
  dont_write: Str = "",
  grounds: Text? = none,
  minutes: Int = 0,
) -> ExportCall<()> {
  expires_at = monday_at(until) + 1m * minutes
  proposal = Proposal { wording, dont_write, guidance, grounds, expires_at }
  Server.posting.replace_wording(Seen.of(RulingId { term_id, number: latest }), proposal)
}

// This is from an editor who has seen no objections, and agrees to ratify if theirs is the deciding
// vote.
pub fn supporting(term_id: Str, number: Int) -> ExportCall<Status> {
  supporting_with(Ballot { id: RulingId { term_id, number } })
}

pub fn supporting_with(ballot: Ballot) -> ExportCall<Status> {
  Server.voting.support(Seen.of(ballot), agreed_to: ballot)
}

pub fn objecting(term_id: Str, number: Int, reason: Str = "I disagree.") -> ExportCall<()> {
  Server.voting.object(RulingId { term_id, number }, reason)
}

pub fn commenting(term_id: Str, number: Int, text: Str) -> ExportCall<()> {
  Server.discussion.comment(RulingId { term_id, number }, text)
}

pub fn wording_of(reader: TestClient, term_id: Str) -> Text? {
  reader.send(Server.stylebook.entries()).first_where(entry => entry.id == term_id)?.wording
}

// ## The form for a ruling

pub const list_field = "Don't write (optional)"
pub const guidance_field = "Guidance for reporters (optional)"
pub const grounds_field = "Grounds, which only editors see (optional)"

// The fields that Post a ruling and the replacement form both have.
pub data Form {
  wording: Text = "",
  list: Text = "",
  guidance: Text = "",
  grounds: Text = "",
  until: Text = "2027-03-01T22:00",
}

// Opens Post a ruling and fills it in, without posting.
pub fn fill_form(author: TestClient, term: Str, form: Form) -> BrowserTab {
  tab = author.open_tab("/post")
  tab.type("Term", term)
  tab.type("Wording", form.wording)
  tab.paste(list_field, form.list)
  tab.paste(guidance_field, form.guidance)
  tab.type(grounds_field, form.grounds)
  tab.type("Good until", form.until)
  tab
}

pub fn form_in(tab: BrowserTab) -> Form {
  Form {
    wording: tab.value("Wording"),
    list: tab.value(list_field),
    guidance: tab.value(guidance_field),
    grounds: tab.value(grounds_field),
    until: tab.value("Good until"),
  }
}

// Dana posts this by the form, at 15:00. Returns the term's address.
pub fn open_harbor_town() -> Text {
  wait_until(15)
  list = "Varneck\n\n Varneck \nWarnek\nvarnek"
  form = Form { wording: "Varnek", list, guidance: "The council's spelling." }
  tab = fill_form(editor("Dana", :day), "Harbor town", form)
  tab.click("Post ruling")
  tab.address()
}

// ## Check copy

pub data Report { marks: List<Text> = [], advice: List<Text> = [], warnings: List<Text> = [] }

// `tab` is open on Check copy.
pub fn report_on(tab: BrowserTab, story: Str) -> Report {
  tab.type("Your story", story)
  Report {
    marks: tab.texts(css("mark")),
    advice: tab.texts(css(".advice")),
    warnings: tab.texts(css(".change")),
  }
}
