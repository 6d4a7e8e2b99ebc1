// What the scenes share. A scene starts on Monday, March 1, 2027, just after 09:00 UTC.
import calls { ExportCall, Seen }
import time
import server/scenarios { TestClient }
import ../share/kinds { Kind }
import ../share/shifts { Shift }
import ../share/statuses { Status }
import ./discussion
import ./people { invited }
import ./posting { Proposal }
import ./state { RulingId }
import ./stylebook
import ./voting { Ballot }

pub fn editor(name: Str, shift: Shift) -> TestClient { invited(name, shift).0 }
pub fn reporter() -> TestClient { invited("Rita").0 }

// An hour past 23 is on a later day.
pub fn monday_at(hour: Int) -> Moment {
  (time.parse("2027-03-01T00:00:00Z") else panic("that's a valid time")) + 1h * hour
}

pub fn wait_until(hour: Int) { scenarios.wait(monday_at(hour) - Clock.now()) }

// The ruling expires `minutes` after the hour `until`.
pub fn opening(
  term: Str,
  wording: Str,
  until: Int,
  guidance: Str = "",
  dont_write: Str = "",
  grounds: Text? = none,
  kind: Kind = :place,
  minutes: Int = 0,
) -> ExportCall<Text> {
  expires_at = monday_at(until) + 1m * minutes
  proposal = Proposal { wording, dont_write, guidance, grounds, expires_at }
  Server.posting.open_term(term, kind, proposal)
}

// `latest` is the number of the newest ruling that the editor has seen.
pub fn replacing(
  term_id: Str,
  latest: Int,
  wording: Str,
  until: Int,
  guidance: Str = "",
  dont_write: Str = "",
  grounds: Text? = none,
  minutes: Int = 0,
) -> ExportCall<()> {
  expires_at = monday_at(until) + 1m * minutes
  proposal = Proposal { wording, dont_write, guidance, grounds, expires_at }
  Server.posting.replace_wording(Seen.of(RulingId { term_id, number: latest }), proposal)
}

// This is from an editor who has seen no objections, and agrees to ratify if theirs is the deciding
// vote.
pub fn supporting(term_id: Str, number: Int) -> ExportCall<Status> {
  supporting_with(Ballot { id: RulingId { term_id, number } })
}

pub fn supporting_with(ballot: Ballot) -> ExportCall<Status> {
  Server.voting.support(Seen.of(ballot), agreed_to: ballot)
}

pub fn objecting(term_id: Str, number: Int, reason: Str = "I disagree.") -> ExportCall<()> {
  Server.voting.object(RulingId { term_id, number }, reason)
}

pub fn commenting(term_id: Str, number: Int, text: Str) -> ExportCall<()> {
  Server.discussion.comment(RulingId { term_id, number }, text)
}

pub fn wording_of(reader: TestClient, term_id: Str) -> Text? {
  reader.send(Server.stylebook.entries()).first_where(entry => entry.id == term_id)?.wording
}
