import server/scenarios { TestClient }
import ./account { signed_in }
import ./desk { editor, monday_at, objecting, opening, reporter }
import ./main { play }
import ./people { invited }
import ./posting { Proposal }
import ./terms

with scenarios

fn discussion_for(reader: TestClient, term_id: Str) -> List<Text> {
  remarks = reader.send(Server.terms.detail(term_id)).rulings[0].remarks
  remarks.map(remark => "{remark.author}, {remark.kind.name}: {remark.text}")
}

test "editors read the grounds, objections and comments in order, and a reporter reads none" {
  play(() => {
    (dana, eve, rita) = (editor("Dana", :day), editor("Eve", :evening), reporter())
    proposal = Proposal {
      wording: "Varnek",
      grounds: "The mayor says so.",
      expires_at: monday_at(12),
    }

    town = dana.send(Server.posting.open_term("The town", :place, proposal))
    eve.send(objecting(town, 1, "The atlas differs."))
    commenting = Server.discussion.comment(RulingId { term_id: town, number: 1 }, "It's old.")
    dana.send(commenting)
    expect rita.send(commenting) fails e and e.kind is :forbidden

    expect discussion_for(rita, town).is_empty()
    expect discussion_for(eve, town) == [
      "Dana, grounds: The mayor says so.",
      "Eve, objection: The atlas differs.",
      "Dana, comment: It's old.",
    ]
  })
}

test "an editor who leaves their shift loses the discussion, and a chief needs a shift to read it" {
  play(() => {
    ((eve, eve_id), chief) = (invited("Eve", :evening), signed_in("chief"))
    town = editor("Dana", :day).send(opening("The town", "Varnek", 12))
    eve.send(objecting(town, 1, "The atlas differs."))
    expect discussion_for(eve, town) == ["Eve, objection: The atlas differs."]
    chief.send(Server.people.set_shift(eve_id, none))
    expect discussion_for(eve, town).is_empty() and discussion_for(chief, town).is_empty()
  })
}

test "nobody can comment on a ruling before it exists" {
  play(() => {
    commenting = Server.discussion.comment(RulingId { term_id: "town", number: 1 }, "First!")
    expect editor("Dana", :day).send(commenting) fails e and e.kind is :not_found
  })
}
