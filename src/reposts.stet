// Who objected to a wording before it was posted again. These aren't votes, so only cards use them.
import ../share/sameness { appearance }
import ./ruling { Ruling, Votes }

// Takes an editor's id to the position of a ruling that they voted on.
pub type VotedOn = Map<Text, Size>

// For each of a term's rulings, this has the editors who objected before, and where they did.
pub fn earlier_objections(rulings: [Ruling]) -> List<VotedOn> {
  claim result.size == rulings.size
  claim every i in 0..rulings.size { is_true_list(result[i], rulings, i) }

  var found = List<VotedOn>(), by_look = Map<Text, VotedOn>()
  for position, saved in rulings {
    invariant found.size == position
    invariant every i in 0..position { is_true_list(found[i], rulings, i) }
    invariant every look: Text, id: Text, at: Size {
      (by_look.get(look)?.get(id) == at) == is_newest_vote(rulings, position, look, id, at)
    }

    edit newest = by_look.get_or_insert(appearance(saved.posting.wording), Map())
    note_votes(edit newest, saved.votes, position)
    prove every id: Text, at: Size {
      (newest.get(id) == at)
        == is_newest_vote(rulings, position + 1, appearance(saved.posting.wording), id, at)
    }

    listed =
      newest.filter((id, at) => at < position and rulings[at].votes.get(id)?.stance == :object)
    prove is_true_list(listed, rulings, position)
    found.push(listed)
  }

  found
}

fn note_votes(edit newest: VotedOn, votes: Votes, position: Size) {
  claim every id: Text {
    newest.get(id) == if votes.has(id) { some(position) } else { (old newest).get(id) }
  }

  for voter_id, _ in votes {
    invariant every id: Text {
      newest.get(id)
        == if votes.has(id) and not _rest.has(id) { some(position) } else { (old newest).get(id) }
    }

    newest[voter_id] = position
  }
}

// Each editor goes by their newest vote on this wording, up to and including this ruling. They're
// listed just if that's an objection, on an earlier one.
spec fn is_true_list(listed: VotedOn, rulings: [Ruling], position: Size) -> Bool {
  saved = rulings.get(position) else return false
  every id: Text, at: Size {
    (listed.get(id) == at)
      == (is_newest_vote(rulings, position + 1, appearance(saved.posting.wording), id, at)
        and at < position
        and rulings[at].votes.get(id)?.stance == :object)
  }
}

// Of the first `count` rulings, the one at `at` is the newest with this look and a vote of theirs.
spec fn is_newest_vote(rulings: [Ruling], count: Int, look: Str, id: Str, at: Size) -> Bool {
  at < count <= rulings.size
    and has_vote(rulings[at], look, id)
    and every later in at + 1..count { not has_vote(rulings[later], look, id) }
}

spec fn has_vote(saved: Ruling, look: Str, id: Str) -> Bool {
  appearance(saved.posting.wording) == look and saved.votes.has(id)
}
