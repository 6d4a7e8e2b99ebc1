import server/scenarios { TestClient }
import ./account { signed_in }
import ./desk { commenting, editor, objecting, opening, reporter }
import ./main { play }
import ./people { invited }
import ./terms

with scenarios

fn discussion_for(reader: TestClient, term_id: Str) -> List<Text> {
  remarks = reader.send(Server.terms.detail(term_id)).rulings[0].remarks
  remarks.map(remark => "{remark.author}, {remark.kind.name}: {remark.text}")
}

test "editors read the grounds, objections and comments in order, and a reporter reads none" {
  play(() => {
    (dana, eve, rita) = (editor("Dana", :day), editor("Eve", :evening), reporter())
    town = dana.send(opening("The town", "Varnek", 12, grounds: "The mayor says so."))
    eve.send(objecting(town, 1, "The atlas differs."))
    answer = commenting(town, 1, "It's old.")
    dana.send(answer)
    expect rita.send(answer) fails e and e.kind is :forbidden

    expect discussion_for(rita, town).is_empty()
    expect discussion_for(eve, town) == [
      "Dana, grounds: The mayor says so.",
      "Eve, objection: The atlas differs.",
      "Dana, comment: It's old.",
    ]
  })
}

test "an editor who leaves their shift loses the discussion, and a chief needs a shift to read it" {
  play(() => {
    ((eve, eve_id), chief) = (invited("Eve", :evening), signed_in("chief"))
    town = editor("Dana", :day).send(opening("The town", "Varnek", 12))
    eve.send(objecting(town, 1, "The atlas differs."))
    expect discussion_for(eve, town) == ["Eve, objection: The atlas differs."]
    chief.send(Server.people.set_shift(eve_id, none))
    expect discussion_for(eve, town).is_empty() and discussion_for(chief, town).is_empty()
  })
}

test "nobody can comment on a ruling before it exists" {
  play(() => {
    expect editor("Dana", :day).send(commenting("town", 1, "First!")) fails e
      and e.kind is :not_found
  })
}
