// These lemmas go from a term's history and its cards to the saved rows, which Handover's claims
// are about.
part of handover

proof fn agrees_with_history(db: State, term_id: Str, rulings: [Ruling], now: Moment) {
  claim if db.has_history(term_id, rulings) {
    every id: RulingId {
      if id.term_id == term_id {
        needs_deciding(db, id, now)
          == (id.number >= 1 and is_undecided(rulings, id.number - 1, now))
      }
    }
  }

  if not db.has_history(term_id, rulings) { return }
  prove every number in 1..=rulings.size {
    identical(db.rulings.row((term_id, number)), some(rulings[number - 1]))
  }
}

proof fn open_cards_need_deciding(
  all: [Card],
  db: State,
  user_id: Str,
  term_id: Str,
  rulings: [Ruling],
  now: Moment,
) {
  require all.size == rulings.size
  require every i, card in all {
    card.id == RulingId { term_id, number: all.size - i }
      and is_true_card(card, db, user_id, rulings, now)
  }

  claim if db.has_history(term_id, rulings) {
    every card in all { is_open(card) == needs_deciding(db, card.id, now) }
  }

  claim if db.has_history(term_id, rulings) {
    every id: RulingId {
      if id.term_id == term_id and needs_deciding(db, id, now) {
        all.get(all.size - id.number) is some(card) and card.id == id and is_open(card)
      }
    }
  }

  agrees_with_history(db, term_id, rulings, now)
  prove every card in all {
    is_open(card) == is_undecided(rulings, card.id.number - 1, now)
  }
}
