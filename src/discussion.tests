import server/scenarios { TestClient }
import ./desk { editor, monday_at, objecting, reporter }
import ./main { play }
import ./posting { Proposal }
import ./terms

with scenarios

fn discussion_for(reader: TestClient, term_id: Str) -> List<Text> {
  remarks = reader.send(Server.terms.detail(term_id)).rulings[0].remarks
  remarks.map(remark => "{remark.author}, {remark.kind.name}: {remark.text}")
}

test "editors read the grounds, objections and comments in order, and a reporter reads none" {
  play(() => {
    (dana, eve, rita) = (editor("Dana", :day), editor("Eve", :evening), reporter())
    proposal = Proposal {
      wording: "Varnek",
      grounds: "The mayor says so.",
      expires_at: monday_at(12),
    }

    town = dana.send(Server.posting.open_term("The town", :place, proposal))
    eve.send(objecting(town, 1, "The atlas differs."))
    commenting = Server.discussion.comment(RulingId { term_id: town, number: 1 }, "It's old.")
    dana.send(commenting)
    expect rita.send(commenting) fails e and e.kind is :forbidden

    expect discussion_for(rita, town).is_empty()
    expect discussion_for(eve, town) == [
      "Dana, grounds: The mayor says so.",
      "Eve, objection: The atlas differs.",
      "Dana, comment: It's old.",
    ]
  })
}

test "nobody can comment on a ruling before it exists" {
  play(() => {
    commenting = Server.discussion.comment(RulingId { term_id: "town", number: 1 }, "First!")
    expect editor("Dana", :day).send(commenting) fails e and e.kind is :not_found
  })
}
