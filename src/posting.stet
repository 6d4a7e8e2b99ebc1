// Posting a provisional ruling, on a new term or in place of an earlier wording.
import calls { Seen }
import server/backend { Now, Tx, User }
import ../share/dont_write { spellings_in }
import ../share/kinds { Kind }
import ../share/limits { max_provisional_days, max_provisional_time, warning_time }
import ../share/tidying { tidy, tidy_lines }
import ./access { Editor }
import ./contradictions { fits_in }
import ./discussion { add_remark }
import ./ruling { Posting, Ruling }
import ./schedule { Stint }
import ./spellings { is_fair_list, read_list }
import ./state { RulingId, State, Term }
import ./texts { Guidance, NewRemark, NewTermName, NewWording }

// Reporters see the `guidance`, and only editors see the `grounds`. `dont_write` has a spelling on
// each line.
pub data Proposal {
  wording: NewWording,
  dont_write: Text = "",
  guidance: Guidance = "",
  grounds: NewRemark? = none,
  expires_at: Moment,
}

// The other shifts' coming turns, whose ends make good expiries. One that's nearly over doesn't.
export query later_stints(user: User, db: State, now: Now) -> List<Stint> {
  author = access.as_editor(db, user.id)
  db.schedule.stints(now)
    .filter(stint => stint.shift != author.shift and stint.ends_at > now + warning_time)
}

// Returns the new term's id.
export mutation open_term(
  edit db: State,
  edit tx: Tx,
  name: NewTermName,
  kind: Kind,
  proposal: Proposal,
) -> Text {
  claim if succeeds {
    may_post(old db, tx.user_id, proposal, tx.now) and not (old db).has_term_named(tidy(name))
  }

  claim if (old db).is_valid() {
    succeeds
      == (may_post(old db, tx.user_id, proposal, tx.now)
        and not (old db).has_term_named(tidy(name))
        and agrees_with_others(old db, none, proposal, tx.now))
  }

  claim if succeeds and (old db).is_valid() { is_newest(db, result, proposal) }

  author = access.as_editor(db, tx.user_id)
  if db.has_term_named(tidy(name)) {
    fail calls.invalid(
      "That term already has a ruling. Open it to propose a replacement.",
      field: "name",
    )
  }

  term_id = tx.new_id()
  db.terms.insert(term_id, Term { name: tidy(name), kind })
  post(edit db, author, term_id, proposal, tx.now)
  term_id
}

// `seen` is the term's newest ruling, as the editor last saw it. That keeps two editors who are on
// the same story from overruling each other unawares.
export mutation replace_wording(
  edit db: State,
  edit tx: Tx,
  seen: Seen<RulingId>,
  proposal: Proposal,
) {
  claim succeeds
    == (may_post(old db, tx.user_id, proposal, tx.now)
      and (old db).terms.row(seen.value.term_id) is not none
      and seen.value.number == (old db).rulings.count_under(seen.value.term_id)
      and agrees_with_others(old db, seen.value.term_id, proposal, tx.now))
  claim if succeeds and (old db).is_valid() { is_newest(db, seen.value.term_id, proposal) }

  author = access.as_editor(db, tx.user_id)
  term_id = seen.value.term_id
  _ = access.term(db, term_id)
  seen.check_unchanged(
    RulingId { term_id, number: db.rulings.count_under(term_id) },
    message: "Someone has just posted another ruling on this term. Read it before you post yours.",
  )

  post(edit db, author, term_id, proposal, tx.now)
}

fn post(edit db: State, author: Editor, term_id: Str, proposal: Proposal, now: Moment) {
  claim if succeeds { contradictions.is_allowed_change(old db, db, now) }

  posting = checked_posting(db, author, term_id, proposal, now)
  id = RulingId { term_id, number: db.history_of(term_id).size + 1 }
  spec (before, added) = (db, posting)
  db.rulings.insert(id.key(), Ruling { posting })
  if proposal.grounds is some(grounds) { add_remark(edit db, author, id, :grounds, grounds, now) }
  proof contradictions.still_fits_in(before, db, term_id, added, now)
}

fn checked_posting(
  db: State,
  author: Editor,
  term_id: Str,
  proposal: Proposal,
  now: Moment,
) -> Posting {
  claim succeeds == (is_fair(proposal, now) and agrees_with_others(db, term_id, proposal, now))
  claim if succeeds {
    is_as_proposed(result, proposal)
      and fits_in(db, term_id, result.wording, result.dont_write, now)
      and result.author_id == author.id
      and result.shift == author.shift
      and result.crew == db.crew_of(author.shift)
      and result.posted_at == now
  }

  check_expiry(proposal.expires_at, now)
  posting = Posting {
    wording: tidy(proposal.wording),
    guidance: tidy_lines(proposal.guidance),
    dont_write: read_list(proposal.dont_write, tidy(proposal.wording)),
    author_id: author.id,
    shift: author.shift,
    crew: db.crew_of(author.shift),
    posted_at: now,
    expires_at: proposal.expires_at,
  }

  check_other_terms(db, term_id, posting, now)
  posting
}

spec fn may_post(db: State, user_id: Str, proposal: Proposal, now: Moment) -> Bool {
  db.roster.row(user_id) is not none and is_fair(proposal, now)
}

spec fn is_fair(proposal: Proposal, now: Moment) -> Bool {
  now < proposal.expires_at <= now + 168h
    and is_fair_list(spellings_in(proposal.dont_write), tidy(proposal.wording))
}

spec fn is_as_proposed(posting: Posting, proposal: Proposal) -> Bool {
  posting.wording == tidy(proposal.wording)
    and posting.guidance == tidy_lines(proposal.guidance)
    and posting.dont_write == spellings_in(proposal.dont_write)
    and posting.expires_at == proposal.expires_at
}

// `term_id` is none for a new term.
spec fn agrees_with_others(db: State, term_id: Text?, proposal: Proposal, now: Moment) -> Bool {
  fits_in(db, term_id, tidy(proposal.wording), spellings_in(proposal.dont_write), now)
}

// No ruling on the term comes after the one that has this proposal, so it takes effect at once.
spec fn is_newest(db: State, term_id: Str, proposal: Proposal) -> Bool {
  any number: Int {
    db.rulings.row((term_id, number)) is some(saved)
      and is_as_proposed(saved.posting, proposal)
      and every later: Int {
        if later > number { db.rulings.row((term_id, later)) is none }
      }
  }
}

fn check_other_terms(db: State, term_id: Str, posting: Posting, now: Moment) {
  claim succeeds == fits_in(db, term_id, posting.wording, posting.dont_write, now)

  found = contradictions.find(db, term_id, posting, now) else return
  term = access.term(db, found.term_id).name
  remedy = "To change that, propose a replacement there and have it ratified."
  if found.is_listed_there {
    fail calls.invalid(
      "A ruling on “{term}” says not to write “{found.spelling}”. {remedy}",
      field: "wording",
    )
  }

  fail calls.invalid(
    "A ruling on “{term}” says to write “{found.spelling}”. {remedy}",
    field: "dont_write",
  )
}

fn check_expiry(expires_at: Moment, now: Moment) {
  if expires_at <= now {
    fail calls.invalid("That time has already passed. Choose a later one.", field: "expires_at")
  }

  if expires_at > now + max_provisional_time {
    fail calls.invalid(
      "Choose a time in the next {max_provisional_days} days.",
      field: "expires_at",
    )
  }
}
