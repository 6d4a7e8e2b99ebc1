// No ruling in force lists a wording that's in force on another term. These lemmas show that from
// what a post is checked for, whatever later lapses, returns or is ratified.
part of contradictions

// No live ruling lists the wording of another term's.
pub spec fn is_consistent(db: State, now: Moment) -> Bool {
  every one: RulingKey, other: RulingKey {
    if one.0 != other.0 and is_live(db, one, now) and is_live(db, other, now) {
      db.rulings.row(one) is some(listing)
        and db.rulings.row(other) is some(worded)
        and not lists(listing.posting.dont_write, worded.posting.wording)
    }
  }
}

pub proof fn still_fits_in(
  before: State,
  after: State,
  term_id: Str,
  posting: Posting,
  now: Moment,
) {
  require fits_in(before, term_id, posting.wording, posting.dont_write, now)
  require every key: RulingKey {
    key.0 == term_id or identical(after.rulings.row(key), before.rulings.row(key))
  }

  claim fits_in(after, term_id, posting.wording, posting.dont_write, now)
}

// All that `State.rules` lets a change do to the rulings. Posting and voting each claim this.
pub spec fn is_allowed_change(before: State, after: State, now: Moment) -> Bool {
  every key: RulingKey {
    match (before.rulings.row(key), after.rulings.row(key)) {
      (none, none) => true
      (none, some(added)) =>
        fits_in(after, key.0, added.posting.wording, added.posting.dont_write, now)
      (some(saved), some(voted)) => saved.posting == voted.posting
        and (saved.ratified_at == voted.ratified_at
          or (saved.ratified_at is none and now < saved.posting.expires_at))
      (some(_), none) => false
    }
  }
}

pub proof fn change_keeps_consistent(before: State, after: State, now: Moment) {
  claim if is_allowed_change(before, after, now) and is_consistent(before, now) {
    is_consistent(after, now)
  }

  if not is_allowed_change(before, after, now) { return }
  prove every key: RulingKey {
    if is_live(after, key, now) and before.rulings.row(key) is not none {
      is_live(before, key, now)
    }
  }
}

// That covers a new desk, and one that was saved before rulings had lists.
pub proof fn starts_consistent(db: State, now: Moment) {
  require every key: RulingKey {
    if db.rulings.row(key) is some(saved) { saved.posting.dont_write.is_empty() }
  }

  claim is_consistent(db, now)
}

pub proof fn stays_consistent(db: State, now: Moment, later: Moment) {
  require is_consistent(db, now) and now <= later
  claim is_consistent(db, later)
}

// So the ruling in force on one term never lists the wording in force on another.
pub proof fn terms_in_force_agree(db: State, one: Str, other: Str, now: Moment) {
  require db.is_valid() and is_consistent(db, now) and one != other

  spec (ours, theirs) = (db.history_of(one), db.history_of(other))
  claim if in_force(ours, now) is some(position) and wording_at(theirs, now) is some(wording) {
    not lists(ours[position].posting.dont_write, wording)
  }

  live_if_in_force(db, one, ours, now)
  live_if_in_force(db, other, theirs, now)
  (some(listing), some(worded)) = (in_force(ours, now), in_force(theirs, now)) else return
  prove identical(db.rulings.row((one, listing + 1)), some(ours[listing]))
  prove identical(db.rulings.row((other, worded + 1)), some(theirs[worded]))
}

proof fn live_if_in_force(db: State, term_id: Str, rulings: [Ruling], now: Moment) {
  require db.has_history(term_id, rulings)
  claim if in_force(rulings, now) is some(position) { is_live(db, (term_id, position + 1), now) }

  prove every number in 1..=rulings.size {
    identical(db.rulings.row((term_id, number)), some(rulings[number - 1]))
  }
}
