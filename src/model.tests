// This plays random days on the real server, and compares it with the brief, read as plainly as
// possible. It deliberately shares no code with ruling.stet or history.stet.
import calls { Seen }
import server/scenarios { TestClient }
import ../share/outlook { Outlook }
import ../share/shifts { Shift }
import ../share/statuses { Status }
import ./account { signed_in }
import ./cards { Card, Standing }
import ./changes { Event }
import ./desk { monday_at, objecting, opening, replacing, wait_until }
import ./handover
import ./main { play }
import ./people { invited }
import ./state { RulingId }
import ./stylebook { Deadline, Entry, Lapse }
import ./terms
import ./voting { Ballot }

const first_shifts: [Shift] = [:day, :day, :evening, :evening, :overnight, :overnight, :overnight]

type Who = Int where 0 <= it < 7
type Hours = Int where 0 <= it <= 4  // An expiry that's 0 hours off has just passed.
type Age = Int where 0 <= it <= 2    // The newest ruling is 0, and the one before it is 1.
type Subject = town | river
type Word = north | south | east | west
type Mind = undecided | in_favor | against

type Step =
  | post(Who, Subject, Word, Hours)
  | post_listing(Who, Subject, Word, Hours, Word)
  | support(Who, Subject, Age)
  | vote(Who, Subject, Age, Mind)
  | vote_unasked(Who, Subject, Age, Mind)
  | everyone_votes(Subject, Age, [Mind; 7])
  | move(Who, Shift?)
  | next_hour
  | next_hour_while_down

data Person { client: TestClient, id: Text, shift: Shift? }

data Plain {
  wording: Text,
  list: List<Text>,
  guidance: Text,
  shift: Shift,
  was_on_shift: List<Bool>,
  expiry: Int,
  minds: List<Mind> = List.filled(7, Mind.undecided),
  reasons: List<Text> = [],
}

fn Plain.is_ratified(self) -> Bool {
  support = @minds.count(mind => mind is :in_favor)
  support >= 2 and support > @minds.count(mind => mind is :against)
}

fn Plain.status(self, hour: Int) -> Status {
  if @is_ratified() { :ratified } else if hour < @expiry { :provisional } else { :lapsed }
}

fn Plain.with_mind(self, who: Who, mind: Mind) -> Plain {
  var changed = copy self
  changed.minds[who] = mind
  changed
}

data PlainTerm { id: Text, name: Text, rulings: List<Plain> = [] }

fn PlainTerm.current(self, hour: Int) -> Size? {
  @rulings.find_last_where(plain => plain.is_ratified() or hour < plain.expiry)
}

fn PlainTerm.wording(self, hour: Int) -> Text? { @rulings[try @current(hour)].wording }

fn PlainTerm.contradicts(self, wording: Str, list: [Text], hour: Int) -> Bool {
  for plain in @rulings.reversed() {
    is_clash = plain.list.has(wording) or list.has(plain.wording)
    if is_clash and plain.status(hour) is not :lapsed { return true }
    if plain.is_ratified() { break }
  }

  false
}

// The model writes its log as things happen, where the server works it out afterward.
data Line { hour: Int, term: Text, wording: Text, event: Event }

data Day {
  chief: TestClient,
  people: List<Person>,
  terms: List<PlainTerm> = [],
  log: List<Line> = [],
  hour: Int = 9,
}

fn Day.new() -> Day {
  everyone = List.filled_by(7, who => {
    (client, id) = invited("editor{who}", first_shifts[who])
    Person { client, id, shift: first_shifts[who] }
  })

  Day { chief: signed_in("chief"), people: everyone }
}

fn Day.may_vote(self, who: Who, plain: Plain) -> Bool {
  shift = @people[who].shift else return false
  @hour < plain.expiry
    and not plain.is_ratified()
    and shift != plain.shift
    and not plain.was_on_shift[who]
}

// ## Taking a step in both

fn Day.take_step(edit self, step: Step) {
  match step {
    :post(who, subject, word, hours) => @post(who, subject, word, hours)
    :post_listing(who, subject, word, hours, listed) =>
      @post(who, subject, word, hours, list: ["typo {@log.size}", listed.name])
    :support(who, subject, age) => @vote(who, subject, age, :in_favor)
    :vote(who, subject, age, mind) => @vote(who, subject, age, mind)
    :vote_unasked(who, subject, age, mind) => @vote(who, subject, age, mind, agrees: false)
    :everyone_votes(subject, age, minds) => for who, mind in minds {
      @vote(who, subject, age, mind)
    }
    :move(who, shift) => {
      @chief.send(Server.people.set_shift(@people[who].id, shift))
      @people[who].shift = shift
    }
    :next_hour => @pass_hour()
    :next_hour_while_down => {
      scenarios.kill()
      @pass_hour()
      scenarios.start([])
    }
  }
}

fn Day.post(
  edit self,
  who: Who,
  subject: Subject,
  word: Word,
  hours: Hours,
  list: List<Text> = [],
) {
  (author, expiry) = (@people[who], @hour + hours)
  guidance: Text = "Note {@log.size}."
  found = @terms.find_where(term => term.name == subject.name)
  is_allowed = hours > 0
    and not list.has(word.name)
    and not @terms.any(
      term => term.name != subject.name and term.contradicts(word.name, list, @hour)
    )
  known = found.map(i => @terms[i])
  accepted = send_post(
    author.client, subject, known, word.name, expiry, guidance, list,
  ) catch refusal {
    expect refusal.kind is :forbidden | :invalid
    expect author.shift is none or not is_allowed
    return
  }

  expect is_allowed
  shift = author.shift else panic("a reporter has posted a ruling")
  was_on_shift = @people.map(person => person.shift == shift)
  if found is none { @terms.push(PlainTerm { id: accepted, name: subject.name }) }
  edit term = @terms[found else (@terms.size - 1)]
  event = Event.posted("editor{who}", term.wording(@hour))
  @log.push(Line { hour: @hour, term: term.name, wording: word.name, event })
  term.rulings.push(Plain { wording: word.name, list, guidance, shift, was_on_shift, expiry })
}

// Returns the term's id.
fn send_post(
  author: TestClient,
  subject: Subject,
  known: PlainTerm?,
  wording: Str,
  until: Int,
  guidance: Str,
  list: [Text],
) -> Text {
  lines = list.join("\n")
  term = known else return author.send(opening(subject.name, wording, until, guidance, lines))
  author.send(replacing(term.id, term.rulings.size, wording, until, guidance, lines))
  term.id
}

fn Day.vote(edit self, who: Who, subject: Subject, age: Age, mind: Mind, agrees: Bool = true) {
  found = @terms.find_where(term => term.name == subject.name) else 0
  position = max(0, @terms[found].rulings.size - 1 - age)
  is_allowed = @may_vote(who, @terms[found].rulings[position])
  id = RulingId { term_id: @terms[found].id, number: position + 1 }
  is_unawares = not agrees and @terms[found].rulings[position].with_mind(who, mind).is_ratified()
  reason: Text = "Reason {@terms[found].rulings[position].reasons.size} on {id.number}."
  send_vote(@people[who].client, id, mind, reason, agrees) catch refusal {
    expect if is_allowed {
      refusal.kind is :invalid and is_unawares
    } else {
      refusal.kind is :forbidden
    }

    return
  }

  expect is_allowed and not is_unawares
  (term, is_current) = (@terms[found].name, @terms[found].current(@hour) == position)
  edit plain = @terms[found].rulings[position]
  plain.minds[who] = mind
  if mind is :against { plain.reasons.push("editor{who}: {reason}") }
  if plain.is_ratified() {
    event = if is_current { Event.ratified } else { :ratified_in_reserve }
    @log.push(Line { hour: @hour, term, wording: plain.wording, event })
  }
}

fn send_vote(voter: TestClient, id: RulingId, mind: Mind, reason: Str, agrees: Bool) {
  card = voter.send(Server.terms.detail(id.term_id)).rulings.first_where(it => it.id == id)
  ballot = card?.my_vote?.ballot else Ballot { id }
  agreed_to = if agrees { some(ballot) } else { none }
  match mind {
    :in_favor => _ = voter.send(Server.voting.support(Seen.of(ballot), agreed_to))
    :against => voter.send(objecting(id.term_id, id.number, reason))
    :undecided => _ = voter.send(Server.voting.take_back(id, agreed_to))
  }
}

fn Day.pass_hour(edit self) {
  @hour += 1
  wait_until(@hour)
  for term in @terms {
    for position, plain in term.rulings {
      if plain.expiry != @hour or plain.is_ratified() { continue }
      was_current = term.current(@hour - 1) == position
      event = if was_current { Event.lapsed(term.wording(@hour)) } else { :lapsed_in_reserve }
      @log.push(Line { hour: @hour, term: term.name, wording: plain.wording, event })
    }
  }
}

// ## What the screens should say

// No step takes as long as a minute, so a countdown shows whole hours.
fn Plain.deadline(self, hour: Int) -> Deadline {
  Deadline {
    at: monday_at(@expiry),
    minutes_left: (@expiry - hour) * 60,
    is_soon: @expiry - hour <= 2,
  }
}

fn PlainTerm.lapse(self, hour: Int) -> Lapse? {
  plain = @rulings[try @current(hour)]
  if plain.is_ratified() { return none }
  Lapse { deadline: plain.deadline(hour), returning: @wording(plain.expiry) }
}

fn PlainTerm.change(self, hour: Int) -> Lapse? {
  for later in hour..=hour + 4 {
    if @wording(later) == @wording(hour) { continue }
    last = @rulings[try @current(later - 1)]
    return Lapse { deadline: last.deadline(hour), returning: @wording(later) }
  }

  none
}

fn PlainTerm.entry(self, hour: Int) -> Entry {
  current = @current(hour).map(position => @rulings[position])
  newest_first = @rulings.reversed().map(plain => plain.wording)
  list = current?.list else []
  others = Word.all
    .map(word => Text(word.name))
    .filter(word => newest_first.has(word) and word != @wording(hour) and not list.has(word))
  Entry {
    id: @id,
    term: @name,
    kind: :place,
    status: current?.status(hour) else :lapsed,
    wording: current?.wording,
    guidance: current?.guidance else "",
    lapse: @lapse(hour),
    change: @change(hour),
    avoid: list + others.sorted_by(word => newest_first.find(word) else 0),
  }
}

// This looks at each hour until every ruling has expired.
fn PlainTerm.outlook(self, hour: Int) -> List<Outlook> {
  var steps = List<Outlook>()
  for later in hour..=hour + 4 {
    if later > hour and @current(later) == @current(later - 1) { continue }
    if later > hour { steps[steps.size - 1].until = monday_at(later) }
    steps.push(Outlook { wording: @wording(later), status: @entry(later).status, until: none })
  }

  steps
}

fn PlainTerm.standing(self, position: Size, hour: Int) -> Standing {
  if @current(hour) == position { return :in_force(@lapse(hour)) }
  for later in hour..=hour + 4 {
    if @current(later) == position { return :returns(monday_at(later)) }
  }

  if @is_worth_ratifying(position, hour) { :covered } else { :over }
}

// This ratifies the ruling in a copy, and sees whether it's the one that's left in the end.
fn PlainTerm.is_worth_ratifying(self, position: Size, hour: Int) -> Bool {
  var tried = copy self
  tried.rulings[position].minds.fill(:in_favor)
  @rulings[position].status(hour) is :provisional and tried.current(hour + 4) == position
}

// Each line has an editor's name, and their reason if it's to be shown.
fn PlainTerm.objected_before(self, position: Size, hour: Int, shows_reasons: Bool) -> List<Text> {
  var lines = List<Text>()
  if @rulings[position].status(hour) is not :provisional { return lines }
  for who in 0..7 {
    newest = @rulings[..position + 1].find_last_where(plain => {
      plain.wording == @rulings[position].wording and plain.minds[who] is not :undecided
    }) else continue

    if newest == position or @rulings[newest].minds[who] is not :against { continue }
    latest = @rulings[newest].reasons.last_where(line => line.starts_with("editor{who}:"))
    lines.push(if shows_reasons { latest else panic("they gave one") } else { "editor{who}" })
  }

  lines
}

// ## Comparing them

fn Day.compare_terms(self, who: Who) {
  reader = @people[who].client
  expect reader.send(Server.stylebook.entries()) == @terms.map(term => term.entry(@hour))
  for term in @terms {
    detail = reader.send(Server.terms.detail(term.id))
    expect detail.entry == term.entry(@hour)
    expect detail.outlook == term.outlook(@hour)
    expect detail.rulings.size == term.rulings.size
    for position, card in detail.rulings.reversed() { @compare_card(who, term, position, card) }
  }
}

fn Day.compare_card(self, who: Who, term: PlainTerm, position: Size, card: Card) {
  (plain, is_editor) = (term.rulings[position], @people[who].shift is not none)
  expect card.id == RulingId { term_id: term.id, number: position + 1 }
  expect card.wording == plain.wording and card.guidance == plain.guidance
  expect card.dont_write == plain.list
  expect card.author.shift == plain.shift and card.status == plain.status(@hour)
  expect card.standing == term.standing(position, @hour)
  expect card.supporters.map(voter => voter.name).sorted() == plain.names_of(:in_favor)
  expect card.objectors.map(voter => voter.name).sorted() == plain.names_of(:against)
  if card.status is :provisional { expect card.deadline == plain.deadline(@hour) }

  remarks = card.remarks.map(remark => "{remark.author}: {remark.text}")
  expect card.is_for_editor == is_editor
  expect if is_editor { remarks == plain.reasons } else { remarks.is_empty() }

  earlier = card.objected_before.map(objector => {
    if objector.reason is some(reason) {
      "{objector.person.name}: {reason}"
    } else {
      objector.person.name
    }
  })

  expect earlier.sorted() == term.objected_before(position, @hour, is_editor)

  expect (card.my_vote is not none) == @may_vote(who, plain)
  vote = card.my_vote else return
  expect vote.support_ratifies == plain.with_mind(who, :in_favor).is_ratified()
  expect vote.taking_back_ratifies == plain.with_mind(who, :undecided).is_ratified()
}

fn Plain.names_of(self, mind: Mind) -> List<Text> {
  List.filled_by(7, who => who).filter(who => @minds[who] == mind).map(who => "editor{who}")
}

fn Day.compare_handover(self, who: Who) {
  reader = @people[who].client
  listed = reader.send(Server.handover.open_rulings())
  var expiries = List<Moment>(), awaiting = 0
  for term in @terms {
    for position, plain in term.rulings {
      if not term.is_worth_ratifying(position, @hour) { continue }
      id = RulingId { term_id: term.id, number: position + 1 }
      open = listed.first_where(it => it.card.id == id) else panic("a ruling would lapse unseen")
      awaits_me = @may_vote(who, plain) and plain.minds[who] is :undecided
      expect open.term == term.name and open.awaits_me == awaits_me
      @compare_card(who, term, position, open.card)
      expiries.push(monday_at(plain.expiry))
      if awaits_me { awaiting += 1 }
    }
  }

  expect listed.map(open => open.card.deadline.at) == expiries.sorted()
  expect reader.send(Server.handover.count_awaiting_me()) == awaiting

  tracks = reader.send(Server.handover.day_ahead()).tracks.sorted_by(track => track.term_id)
  changing = @terms.filter(term => term.lapse(@hour) is not none)
  expect tracks.map(track => (track.term, track.outlook))
    == changing.map(term => (term.name, term.outlook(@hour)))
}

// Rulings that lapse at the same instant may be logged in any order.
fn Day.compare_log(self) {
  shown = @chief.send(Server.changes.recent()).reversed().map(change => Line {
    hour: (change.at - monday_at(0)) / 1h,
    term: change.term,
    wording: change.wording,
    event: change.event,
  })

  expect shown.map(line => line.hour) == @log.map(line => line.hour)
  expect shown.filter(is_deliberate) == @log.filter(is_deliberate)
  for line in @log {
    expect shown.count(it => it == line) == @log.count(it => it == line)
  }
}

fn is_deliberate(line: Line) -> Bool { line.event is not (:lapsed(_) | :lapsed_in_reserve) }

test "the server agrees with a plain reading of the brief" (steps: [Step; 32]) with scenarios {
  set_time_limit(5m)
  play(() => {
    var day = Day()
    day.post(0, :town, :north, 2)
    for turn, step in steps {
      day.take_step(step)
      day.compare_terms(turn % 7)
      day.compare_handover(turn % 7)
      day.compare_log()
    }
  })
}
