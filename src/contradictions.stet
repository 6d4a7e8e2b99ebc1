// One term's list mustn't have another term's wording, for as long as both could be in force.
part proofs/contradictions

import ../share/sameness { name_key }
import ./history { in_force, wording_at }
import ./ruling { Posting, Ruling }
import ./state { RulingKey, State }

// `spelling` is as the new ruling has it, and `term_id` is the other term's.
pub data Contradiction { spelling: Text, term_id: Text, is_listed_there: Bool }

// What's wrong with posting this wording and list on this term, if anything is.
pub fn find(db: State, term_id: Str, posting: Posting, now: Moment) -> Contradiction? {
  claim (result is none) == fits_in(db, term_id, posting.wording, posting.dont_write, now)

  if live_elsewhere(db, rulings_that_list(db, posting.wording), term_id, now)
      is some((other_id, _)) {
    return Contradiction { spelling: posting.wording, term_id: other_id, is_listed_there: true }
  }

  for done, spelling in posting.dont_write {
    invariant every key: RulingKey {
      if key.0 != term_id and is_live(db, key, now) and db.rulings.row(key) is some(other) {
        not lists(posting.dont_write[..done], other.posting.wording)
      }
    }

    if live_elsewhere(db, rulings_worded(db, spelling), term_id, now) is some((other_id, _)) {
      return Contradiction { spelling, term_id: other_id, is_listed_there: false }
    }
  }

  none
}

fn rulings_that_list(db: State, wording: Str) -> List<RulingKey> {
  claim every key: RulingKey {
    result.has(key)
      == (db.rulings.row(key) is some(saved) and lists(saved.posting.dont_write, wording))
  }

  db.rulings.all_with_key(it => it.listed, name_key(wording)).keys()
}

fn rulings_worded(db: State, spelling: Str) -> List<RulingKey> {
  claim every key: RulingKey {
    result.has(key)
      == (db.rulings.row(key) is some(saved)
        and name_key(saved.posting.wording) == name_key(spelling))
  }

  db.rulings.all_with_key(it => it.wording, name_key(spelling)).keys()
}

// One of these rulings that's live, and isn't on this term.
fn live_elsewhere(db: State, keys: [RulingKey], term_id: Str, now: Moment) -> RulingKey? {
  claim match result {
    some(found) => keys.has(found) and found.0 != term_id and is_live(db, found, now)
    none => every key in keys { key.0 == term_id or not is_live(db, key, now) }
  }

  // A term's history is read only once, however many of these rulings it has.
  var ratified = Map<Text, Int?>()
  for done, key in keys {
    invariant every id, newest in ratified { is_newest_ratified(db, id, newest) }
    invariant every i in 0..done { keys[i].0 == term_id or not is_live(db, keys[i], now) }

    (other_id, number) = key
    if other_id == term_id or (db.rulings.get(key)?.status(now) else :lapsed) is :lapsed {
      continue
    }

    if not ratified.has(other_id) { ratified[other_id] = newest_ratified(db, other_id) }
    if not (ratified[other_id] is some(newest) and newest > number) { return key }
  }

  none
}

fn newest_ratified(db: State, term_id: Str) -> Int? {
  claim is_newest_ratified(db, term_id, result)

  keys = db.rulings.all().under(term_id).keys()
  prove every key: RulingKey {
    keys.has(key) == (key.0 == term_id and db.rulings.row(key) is not none)
  }

  ratified = keys.filter(key => db.rulings.get(key)?.ratified_at is not none)
  prove every key: RulingKey {
    ratified.has(key) == (key.0 == term_id and db.rulings.row(key)?.ratified_at is not none)
  }

  ratified.max_by(key => key.1)?.1
}

spec fn is_newest_ratified(db: State, term_id: Str, newest: Int?) -> Bool {
  (if newest is some(found) { db.rulings.row((term_id, found))?.ratified_at is not none })
    and every number: Int {
      if db.rulings.row((term_id, number))?.ratified_at is not none {
        newest is some(found) and number <= found
      }
    }
}

spec fn is_live(db: State, key: RulingKey, now: Moment) -> Bool {
  db.rulings.row(key) is some(saved) and could_be_in_force(db, key, saved, now)
}

// The ruling hasn't lapsed, and no newer one on its term has been ratified.
spec fn could_be_in_force(db: State, key: RulingKey, saved: Ruling, now: Moment) -> Bool {
  (saved.ratified_at is not none or now < saved.posting.expires_at) and every newer: RulingKey {
    if newer.0 == key.0 and newer.1 > key.1 { db.rulings.row(newer)?.ratified_at is none }
  }
}

// Every real text is within `max_items`, which only a proof's can exceed.
pub spec fn lists(list: [Text], wording: Str) -> Bool {
  wording.size <= Size.max_items() and any spelling in list {
    spelling.size <= Size.max_items() and name_key(spelling) == name_key(wording)
  }
}

// No live ruling on another term lists this wording, or has a wording that's on this list.
pub spec fn fits_in(db: State, term_id: Text?, wording: Str, list: [Text], now: Moment) -> Bool {
  every key: RulingKey {
    if key.0 != term_id
        and db.rulings.row(key) is some(other)
        and could_be_in_force(db, key, other, now) {
      not lists(other.posting.dont_write, wording) and not lists(list, other.posting.wording)
    }
  }
}
