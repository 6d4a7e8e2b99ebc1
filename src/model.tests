// This plays random days on the real server, and compares it with the brief, read as plainly as
// possible. It deliberately shares no code with ruling.stet or history.stet.
import calls { Seen }
import server/scenarios { TestClient }
import ../share/shifts { Shift }
import ./account { signed_in }
import ./desk { monday_at, objecting, wait_until, wording_of }
import ./main { play }
import ./people { invited }
import ./posting { Proposal }
import ./state { RulingId }
import ./terms
import ./voting { Ballot }

const first_shifts: [Shift] = [:day, :day, :evening, :evening, :overnight, :overnight, :overnight]

type Who = Int where 0 <= it < 7
type Hours = Int where 0 <= it <= 4  // An expiry that's 0 hours off has just passed.
type Age = Int where 0 <= it <= 2    // The newest ruling is 0, and the one before it is 1.
type Subject = town | river
type Word = north | south | east | west
type Mind = undecided | in_favor | against

type Step =
  | post(Who, Subject, Word, Hours)
  | support(Who, Subject, Age)
  | vote(Who, Subject, Age, Mind)
  | everyone_votes(Subject, Age, [Mind; 7])
  | move(Who, Shift?)
  | next_hour
  | next_hour_while_down

data Person { client: TestClient, id: Text, shift: Shift? }

data Plain {
  wording: Text,
  shift: Shift,
  was_on_shift: List<Bool>,
  expiry: Int,
  minds: List<Mind> = List.filled(7, Mind.undecided),
}

fn Plain.is_ratified(self) -> Bool {
  support = @minds.count(mind => mind is :in_favor)
  support >= 2 and support > @minds.count(mind => mind is :against)
}

data PlainTerm { id: Text, name: Text, rulings: List<Plain> = [] }

fn PlainTerm.current(self, hour: Int) -> Size? {
  @rulings.find_last_where(plain => plain.is_ratified() or hour < plain.expiry)
}

fn PlainTerm.wording(self, hour: Int) -> Text? { @rulings[try @current(hour)].wording }

data Day { chief: TestClient, people: List<Person>, terms: List<PlainTerm> = [], hour: Int = 9 }

fn Day.new() -> Day {
  everyone = List.filled_by(7, who => {
    (client, id) = invited("editor{who}", first_shifts[who])
    Person { client, id, shift: first_shifts[who] }
  })

  Day { chief: signed_in("chief"), people: everyone }
}

fn Day.may_vote(self, who: Who, plain: Plain) -> Bool {
  shift = @people[who].shift else return false
  @hour < plain.expiry
    and not plain.is_ratified()
    and shift != plain.shift
    and not plain.was_on_shift[who]
}

// ## Taking a step in both

fn Day.take_step(edit self, step: Step) {
  match step {
    :post(who, subject, word, hours) => @post(who, subject, word, hours)
    :support(who, subject, age) => @vote(who, subject, age, :in_favor)
    :vote(who, subject, age, mind) => @vote(who, subject, age, mind)
    :everyone_votes(subject, age, minds) => for who, mind in minds {
      @vote(who, subject, age, mind)
    }
    :move(who, shift) => {
      @chief.send(Server.people.set_shift(@people[who].id, shift))
      @people[who].shift = shift
    }
    :next_hour => @pass_hour()
    :next_hour_while_down => {
      scenarios.kill()
      @pass_hour()
      scenarios.start([])
    }
  }
}

fn Day.post(edit self, who: Who, subject: Subject, word: Word, hours: Hours) {
  (author, expiry) = (@people[who], @hour + hours)
  proposal = Proposal { wording: word.name, expires_at: monday_at(expiry) }
  found = @terms.find_where(term => term.name == subject.name)
  accepted = send_post(author.client, subject, found.map(i => @terms[i]), proposal) catch refusal {
    expect refusal.kind is :forbidden | :invalid
    expect author.shift is none or hours == 0
    return
  }

  expect hours > 0
  shift = author.shift else panic("a reporter has posted a ruling")
  was_on_shift = @people.map(person => person.shift == shift)
  if found is none { @terms.push(PlainTerm { id: accepted, name: subject.name }) }
  edit term = @terms[found else (@terms.size - 1)]
  term.rulings.push(Plain { wording: word.name, shift, was_on_shift, expiry })
}

// Returns the term's id.
fn send_post(author: TestClient, subject: Subject, known: PlainTerm?, proposal: Proposal) -> Text {
  term = known else return author.send(Server.posting.open_term(subject.name, :place, proposal))
  latest = RulingId { term_id: term.id, number: term.rulings.size }
  author.send(Server.posting.replace_wording(Seen.of(latest), proposal))
  term.id
}

fn Day.vote(edit self, who: Who, subject: Subject, age: Age, mind: Mind) {
  found = @terms.find_where(term => term.name == subject.name) else 0
  position = max(0, @terms[found].rulings.size - 1 - age)
  is_allowed = @may_vote(who, @terms[found].rulings[position])
  id = RulingId { term_id: @terms[found].id, number: position + 1 }
  send_vote(@people[who].client, id, mind) catch refusal {
    expect refusal.kind is :forbidden and not is_allowed
    return
  }

  expect is_allowed
  @terms[found].rulings[position].minds[who] = mind
}

fn send_vote(voter: TestClient, id: RulingId, mind: Mind) {
  card = voter.send(Server.terms.detail(id.term_id)).rulings.first_where(it => it.id == id)
  ballot = card?.my_vote?.ballot else Ballot { id }
  match mind {
    :in_favor => _ = voter.send(Server.voting.support(Seen.of(ballot)))
    :against => voter.send(objecting(id.term_id, id.number))
    :undecided => _ = voter.send(Server.voting.take_back(id))
  }
}

fn Day.pass_hour(edit self) {
  @hour += 1
  wait_until(@hour)
}

test "the server agrees with a plain reading of the brief" (steps: [Step; 32]) with scenarios {
  set_time_limit(5m)
  play(() => {
    var day = Day()
    day.post(0, :town, :north, 2)
    for step in steps {
      day.take_step(step)
      for term in day.terms {
        expect wording_of(day.chief, term.id) == term.wording(day.hour)
      }
    }
  })
}
