// One term's list mustn't have another term's wording, for as long as both could be in force.
import ./ruling { Posting }
import ./state { RulingKey, State }
import ./texts { name_key }

// `spelling` is as the new ruling has it, and `term_id` is the other term's.
pub data Contradiction { spelling: Text, term_id: Text, is_listed_there: Bool }

// What's wrong with posting this wording and list on this term, if anything is.
pub fn find(db: State, term_id: Str, posting: Posting, now: Moment) -> Contradiction? {
  claim (result is none) == fits_in(db, term_id, posting.wording, posting.dont_write, now)

  listing = db.rulings.all_with_key(it => it.listed, name_key(posting.wording)).keys()
  if live_elsewhere(db, listing, term_id, now) is some((other_id, _)) {
    return Contradiction { spelling: posting.wording, term_id: other_id, is_listed_there: true }
  }

  for spelling in posting.dont_write {
    using = db.rulings.all_with_key(it => it.wording, name_key(spelling)).keys()
    if live_elsewhere(db, using, term_id, now) is some((other_id, _)) {
      return Contradiction { spelling, term_id: other_id, is_listed_there: false }
    }
  }

  none
}

// One of these rulings that's live, and isn't on this term.
fn live_elsewhere(db: State, keys: [RulingKey], term_id: Str, now: Moment) -> RulingKey? {
  claim match result {
    some(found) => keys.has(found) and found.0 != term_id and is_live(db, found, now)
    none => every key in keys { key.0 == term_id or not is_live(db, key, now) }
  }

  // A term's history is read only once, however many of these rulings it has.
  var ratified = Map<Text, Int?>()
  for key in keys {
    (other_id, number) = key
    if other_id == term_id or (db.rulings.get(key)?.status(now) else :lapsed) is :lapsed {
      continue
    }

    if not ratified.has(other_id) { ratified[other_id] = newest_ratified(db, other_id) }
    if not (ratified[other_id] is some(newest) and newest > number) { return key }
  }

  none
}

fn newest_ratified(db: State, term_id: Str) -> Int? {
  keys = db.rulings.all().under(term_id).keys()
  keys.filter(key => db.rulings.get(key)?.ratified_at is not none).map(key => key.1).max()
}

// The ruling hasn't lapsed and no newer one has been ratified, so it could still be in force.
pub spec fn is_live(db: State, key: RulingKey, now: Moment) -> Bool {
  db.rulings.row(key) is some(saved)
    and (saved.ratified_at is not none or now < saved.posting.expires_at)
    and every number: Int {
      if number > key.1 { db.rulings.row((key.0, number))?.ratified_at is none }
    }
}

pub spec fn lists(list: [Text], wording: Str) -> Bool {
  any spelling in list { name_key(spelling) == name_key(wording) }
}

// No live ruling on another term lists this wording, or has a wording that's on this list.
pub spec fn fits_in(db: State, term_id: Text?, wording: Str, list: [Text], now: Moment) -> Bool {
  every key: RulingKey {
    if key.0 != term_id and is_live(db, key, now) and db.rulings.row(key) is some(other) {
      not lists(other.posting.dont_write, wording) and not lists(list, other.posting.wording)
    }
  }
}
