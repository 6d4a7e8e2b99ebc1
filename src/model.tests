// This plays random days on the real server, and compares it with the brief, read as plainly as
// possible. It deliberately shares no code with ruling.stet or history.stet.
import calls { Seen }
import server/scenarios { TestClient }
import ../share/shifts { Shift }
import ./desk { editor, objecting, opening, replacing, wait_until, wording_of }
import ./main { play }
import ./state { RulingId }
import ./terms
import ./voting { Ballot }

const roster: [Shift] = [:day, :day, :evening, :evening, :overnight, :overnight, :overnight]

type Who = Int where 0 <= it < 7
type Hours = Int where 1 <= it <= 3
type Age = Int where 0 <= it <= 1  // The newest ruling is 0, and the one before it is 1.
type Mind = undecided | in_favor | against
type Step = post(Who, Hours) | support(Who, Age) | vote(Who, Age, Mind) | next_hour

data Plain {
  wording: Text,
  shift: Shift,
  expiry: Int,
  minds: List<Mind> = List.filled(7, Mind.undecided),
}

fn Plain.is_ratified(self) -> Bool {
  support = @minds.count(mind => mind is :in_favor)
  support >= 2 and support > @minds.count(mind => mind is :against)
}

data Day { editors: List<TestClient>, term_id: Text, rulings: List<Plain>, hour: Int = 9 }

fn Day.post(edit self, who: Who, hours: Hours) {
  (wording, expiry) = ("wording {@rulings.size}", @hour + hours)
  @editors[who].send(replacing(@term_id, @rulings.size, wording, expiry))
  @rulings.push(Plain { wording, shift: roster[who], expiry })
}

fn Day.vote(edit self, who: Who, age: Age, mind: Mind) {
  number = max(1, @rulings.size - age)
  was_refused = send_vote(@editors[who], RulingId { term_id: @term_id, number }, mind) fails _
  edit plain = @rulings[number - 1]
  is_allowed = @hour < plain.expiry and not plain.is_ratified() and roster[who] != plain.shift
  expect was_refused != is_allowed
  if is_allowed { plain.minds[who] = mind }
}

fn send_vote(voter: TestClient, id: RulingId, mind: Mind) {
  card = voter.send(Server.terms.detail(id.term_id)).rulings.first_where(it => it.id == id)
  ballot = card?.my_vote?.ballot else Ballot { id }
  match mind {
    :in_favor => _ = voter.send(Server.voting.support(Seen.of(ballot)))
    :against => voter.send(objecting(id.term_id, id.number))
    :undecided => _ = voter.send(Server.voting.take_back(id))
  }
}

test "the server agrees with a plain reading of the brief" (steps: [Step; 24]) with scenarios {
  set_time_limit(5m)
  play(() => {
    editors = List.filled_by(7, who => editor("editor{who}", roster[who]))
    term_id = editors[0].send(opening("The town", "first", 11))
    var day = Day {
      editors,
      term_id,
      rulings: [Plain { wording: "first", shift: :day, expiry: 11 }],
    }

    for step in steps {
      match step {
        :post(who, hours) => day.post(who, hours)
        :support(who, age) => day.vote(who, age, :in_favor)
        :vote(who, age, mind) => day.vote(who, age, mind)
        :next_hour => {
          day.hour += 1
          wait_until(day.hour)
        }
      }

      expected = day.rulings.last_where(plain => plain.is_ratified() or day.hour < plain.expiry)
      expect wording_of(day.editors[0], day.term_id) == expected?.wording
    }
  })
}
