import tasks
import server/scenarios { TestClient }
import ./desk {
  editor, objecting, opening, replacing, reporter, supporting, supporting_with, wait_until,
  wording_of,
}
import ./main { play }
import ./people { invited }
import ./terms

with scenarios

test "two editors from other shifts ratify a ruling, which then outlasts its expiry" {
  play(() => {
    (dana, eve, omar) = (editor("Dana", :day), editor("Eve", :evening), editor("Omar", :overnight))
    town = dana.send(opening("The town", "Varnek", 10))
    expect eve.send(supporting(town, 1)) is :provisional
    expect eve.send(supporting(town, 1)) is :provisional
    expect omar.send(supporting(town, 1)) is :ratified
    expect eve.send(objecting(town, 1)) fails e and e.message.contains("already been ratified")
    wait_until(11)
    expect wording_of(dana, town) == "Varnek"
  })
}

test "a ratification that arrives after the expiry is refused" {
  play(() => {
    (dana, eve, omar) = (editor("Dana", :day), editor("Eve", :evening), editor("Omar", :overnight))
    town = dana.send(opening("The town", "Varnek", 10))
    _ = eve.send(supporting(town, 1))
    wait_until(10)
    expect omar.send(supporting(town, 1)) fails e and e.message.starts_with("Too late")
    expect wording_of(dana, town) is none
  })
}

test "the author, their shift and reporters can't vote" {
  play(() => {
    (dana, dev, rita) = (editor("Dana", :day), editor("Dev", :day), reporter())
    town = dana.send(opening("The town", "Varnek", 10))
    for (voter, reason) in [
      (dana, "your own ruling"),
      (dev, "your shift"),
      (rita, "Only editors"),
    ] {
      expect voter.send(supporting(town, 1)) fails e and e.message.contains(reason)
      expect voter.send(objecting(town, 1)) fails e and e.message.contains(reason)
    }
  })
}

test "support is stopped by an objection that the editor hasn't seen" {
  play(() => {
    (dana, eve, omar) = (editor("Dana", :day), editor("Eve", :evening), editor("Omar", :overnight))
    town = dana.send(opening("The town", "Varnek", 10))
    omar.send(objecting(town, 1))
    expect eve.send(supporting(town, 1)) fails e and e.message.contains("objections have changed")

    // If Eve's vote had been saved, Omar's would now be the second.
    _ = omar.send(Server.voting.take_back(RulingId { term_id: town, number: 1 }, none))
    expect omar.send(supporting(town, 1)) is :provisional
  })
}

fn ballot_of(voter: TestClient, term_id: Str) -> Ballot {
  card = voter.send(Server.terms.detail(term_id)).rulings[0]
  card.my_vote?.ballot else panic("they may vote")
}

test "support is stopped by a new objection from someone who had objected before" {
  play(() => {
    (dana, eve, omar) = (editor("Dana", :day), editor("Eve", :evening), editor("Omar", :overnight))
    town = dana.send(opening("The town", "Varnek", 10))
    id = RulingId { term_id: town, number: 1 }
    _ = editor("Eli", :evening).send(supporting(town, 1))
    omar.send(objecting(town, 1, "It looks odd."))
    stale = ballot_of(eve, town)

    if each(true, false) { _ = omar.send(Server.voting.take_back(id, none)) }
    omar.send(objecting(town, 1, "That's a different town."))
    expect eve.send(supporting_with(stale)) fails e
      and e.message.contains("objections have changed")

    // A comment doesn't stop her.
    fresh = ballot_of(eve, town)
    dana.send(Server.discussion.comment(id, "No, it's this one."))
    expect eve.send(supporting_with(fresh)) is :ratified
  })
}

test "an editor who objected can come round to supporting" {
  play(() => {
    town = editor("Dana", :day).send(opening("The town", "Varnek", 10))
    _ = editor("Omar", :overnight).send(supporting(town, 1))
    (eve, eve_id) = invited("Eve", :evening)
    eve.send(objecting(town, 1))
    ballot = Ballot {
      id: RulingId { term_id: town, number: 1 },
      objector_ids: [eve_id],
      reasons: 1,
    }

    expect eve.send(supporting_with(ballot)) is :ratified
  })
}

test "ratifying an older ruling leaves the newer one in force until that lapses" {
  play(() => {
    (dana, eve, omar) = (editor("Dana", :day), editor("Eve", :evening), editor("Omar", :overnight))
    town = dana.send(opening("The town", "Varnek", 10))
    eve.send(replacing(town, 1, "Varnik", 11))
    for voter in [eve, omar] { _ = voter.send(supporting(town, 1)) }
    expect wording_of(dana, town) == "Varnik"
    wait_until(11)
    expect wording_of(dana, town) == "Varnek"
  })
}

test "of three editors who support at once, the second ratifies and the third is told so" {
  play(() => {
    town = editor("Dana", :day).send(opening("The town", "Varnek", 10))
    voters = ["Eve", "Eli", "Edna"].map(name => editor(name, :evening))
    simulate(only: [], () => {
      replies = tasks.map_index(3, i => voters[i].post_call(supporting(town, 1)))
      expect replies.count(reply => reply.status() == 200) == 2
      expect replies.count(reply => reply.contains("already been ratified")) == 1
    })
  })
}

test "of three editors who support at once without being asked, only the first is recorded" {
  play(() => {
    town = editor("Dana", :day).send(opening("The town", "Varnek", 10))
    voters = ["Eve", "Eli", "Edna"].map(name => editor(name, :evening))
    unasked = Server.voting.support(Seen.of(ballot_of(voters[0], town)), agreed_to: none)
    simulate(only: [], () => {
      replies = tasks.map_index(3, i => voters[i].post_call(unasked))
      expect replies.count(reply => reply.contains("the deciding vote")) == 2
      expect voters[0].send(Server.terms.detail(town)).rulings[0].supporters.size == 1
    })
  })
}

test "an editor who wasn't asked is told that a ruling has lapsed, and not to vote again" {
  play(() => {
    (dana, eve, omar) = (editor("Dana", :day), editor("Eve", :evening), editor("Omar", :overnight))
    town = dana.send(opening("The town", "Varnek", 10))
    unasked = Server.voting.support(Seen.of(ballot_of(eve, town)), agreed_to: none)
    _ = omar.send(supporting(town, 1))
    wait_until(10)
    expect eve.send(unasked) fails e and e.message.starts_with("Too late")
  })
}

test "if an objection races the deciding vote, just one of them is accepted" {
  play(() => {
    town = editor("Dana", :day).send(opening("The town", "Varnek", 10))
    (eve, omar) = (editor("Eve", :evening), editor("Omar", :overnight))
    _ = editor("Eli", :evening).send(supporting(town, 1))
    simulate(only: [], () => {
      replies = tasks.map_index(2, i => {
        if i == 0 { eve.post_call(supporting(town, 1)) } else { omar.post_call(objecting(town, 1)) }
      })

      card = eve.send(Server.terms.detail(town)).rulings[0]
      expect replies.count(reply => reply.status() == 200) == 1
      if card.status is :ratified {
        expect card.objectors.is_empty() and replies[1].contains("already been ratified")
      } else {
        expect card.supporters.size == 1 and replies[0].contains("objections have changed")
      }
    })
  })
}

test "the deciding vote is kept, and can be sent again, if the server crashes or its disk fails" {
  play(() => {
    town = editor("Dana", :day).send(opening("The town", "Varnek", 100))
    _ = editor("Eve", :evening).send(supporting(town, 1))
    omar = editor("Omar", :overnight).with_header("idempotency-key", "deciding-vote")
    _ = simulate(() => omar.post_call(supporting(town, 1)))
    expect omar.send(supporting(town, 1)) is :ratified
  })
}
