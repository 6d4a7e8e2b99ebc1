// Nobody ratifies a ruling unawares, however far behind their screen is.
import test_server
import test_tabs { BrowserTab, css }
import server/scenarios { TestClient, wait }
import ./cards { Card }
import ./desk { editor, objecting, opening, supporting, supporting_with }
import ./main { play }
import ./terms
import ./voting

with scenarios, test_tabs

// From its next load, the tab hears nothing of other people's votes until it sends one of its own.
fn stop_following(tab: BrowserTab) {
  tab.set_network(:lost_request(test_server.every_time), only: "/_calls/live")
}

fn screen_that_falls_behind(voter: TestClient, term_id: Str) -> BrowserTab {
  tab = voter.open_tab("/terms/{term_id}")
  stop_following(tab)
  tab.reload()
  tab
}

fn card_on(reader: TestClient, term_id: Str) -> Card {
  reader.send(Server.terms.detail(term_id)).rulings[0]
}

// This is from an editor whose screen is up to date.
fn support_newest(voter: TestClient, term_id: Str) {
  ballot = card_on(voter, term_id).my_vote?.ballot else panic("they may vote")
  _ = voter.send(supporting_with(ballot))
}

// Returns the ruling's status, its supporters and its objectors.
fn result_of(reader: TestClient, term_id: Str) -> Text {
  card = card_on(reader, term_id)
  supporters = card.supporters.map(voter => voter.name).sorted().join(" ")
  objectors = card.objectors.map(voter => voter.name).sorted().join(" ")
  "{card.status.name}, for: {supporters}, against: {objectors}"
}

test "taking back an objection doesn't ratify past one that the editor hasn't seen" {
  play(() => {
    (dana, eve, ed) = (editor("Dana", :day), editor("Eve", :evening), editor("Ed", :evening))
    (omar, ola) = (editor("Omar", :overnight), editor("Ola", :overnight))
    port = dana.send(opening("The port", "blast", 22))
    eve.send(objecting(port, 1))
    support_newest(ed, port)
    tab = screen_that_falls_behind(eve, port)
    omar.send(objecting(port, 1, "Police say it was a gas leak."))
    support_newest(ola, port)

    tab.click("Take back my vote on blast")
    expect result_of(dana, port) == "provisional, for: Ed Ola, against: Eve Omar"
    expect tab.has_text(css("body"), "Yours has become the deciding vote")
    expect tab.is_visible("Police say it was a gas leak.")

    wait(1s)
    tab.click("Take back my vote on blast")
    expect tab.is_visible("Ratify “blast”?")
    tab.click("Ratify")
    expect result_of(dana, port) == "ratified, for: Ed Ola, against: Omar"
  })
}

test "support from a screen that's behind doesn't ratify without asking" {
  play(() => {
    (dana, eve, omar) = (editor("Dana", :day), editor("Eve", :evening), editor("Omar", :overnight))
    town = dana.send(opening("The town", "Varnek", 22))
    tab = screen_that_falls_behind(eve, town)
    _ = omar.send(supporting(town, 1))

    tab.click("Support Varnek")
    expect result_of(dana, town) == "provisional, for: Omar, against: "
    expect tab.has_text(css("body"), "Yours has become the deciding vote")

    wait(1s)
    tab.click("Support Varnek")
    expect tab.is_visible("Ratify “Varnek”?")
    tab.click("Ratify")
    expect result_of(dana, town) == "ratified, for: Eve Omar, against: "
  })
}

test "support that has missed both an objection and a supporter is stopped only once" {
  play(() => {
    (dana, eve, omar) = (editor("Dana", :day), editor("Eve", :evening), editor("Omar", :overnight))
    town = dana.send(opening("The town", "Varnek", 22))
    tab = screen_that_falls_behind(eve, town)
    _ = editor("Ed", :evening).send(supporting(town, 1))
    omar.send(objecting(town, 1))
    tab.click("Support Varnek")
    expect result_of(dana, town) == "provisional, for: Ed, against: Omar"

    wait(1s)
    tab.click("Support Varnek")
    tab.click("Ratify")
    expect result_of(dana, town) == "ratified, for: Ed Eve, against: Omar"
  })
}

test "agreeing to ratify doesn't cover an objection that came in behind the question" {
  play(() => {
    (dana, eve, omar) = (editor("Dana", :day), editor("Eve", :evening), editor("Omar", :overnight))
    port = dana.send(opening("The port", "blast", 22))
    for objector in [eve, omar] { objector.send(objecting(port, 1)) }
    for name in ["Ed", "Eli"] { support_newest(editor(name, :evening), port) }
    tab = eve.open_tab("/terms/{port}")
    tab.click(each("Take back my vote on blast", "Support blast"))
    omar.send(objecting(port, 1, "Police say it was a gas leak."))
    wait(3s)
    tab.click("Ratify")
    expect result_of(dana, port) == "provisional, for: Ed Eli, against: Eve Omar"
    expect tab.has_text(css("body"), "changed since")
  })
}

test "taking back an objection isn't stopped if it ratifies nothing" {
  play(() => {
    (dana, eve, omar) = (editor("Dana", :day), editor("Eve", :evening), editor("Omar", :overnight))
    area = dana.send(opening("Closed area", "cordon", 22))
    eve.send(objecting(area, 1))
    tab = if each(true, false) {
      screen_that_falls_behind(eve, area)
    } else {
      eve.open_tab("/terms/{area}")
    }

    omar.send(objecting(area, 1))
    wait(3s)
    tab.click("Take back my vote on cordon")
    expect result_of(dana, area) == "provisional, for: , against: Omar"
  })
}

// ## Any votes, in any order

type Colleague = Int where 0 <= it < 4
type Mind = undecided | in_favor | against
type Button = support | take_back

data ColleaguesVote { who: Colleague, mind: Mind }

// Some votes come in before Eve presses a button, and one may while she's being asked "Ratify?".
data Turn { before: [ColleaguesVote; 2], button: Button, while_asked: ColleaguesVote? }

// Eve is the last of the voters. `reasons` has each one's latest.
data Poll {
  term_id: Text,
  voters: List<TestClient>,
  minds: List<Mind> = List.filled(5, Mind.undecided),
  reasons: List<Text> = List.filled(5, ""),
}

const eve_at = 4

fn Poll.would_ratify(self, who: Size, mind: Mind) -> Bool {
  var minds = copy @minds
  minds[who] = mind
  support = minds.count(it => it is :in_favor)
  support >= 2 and support > minds.count(it => it is :against)
}

// Colleagues leave the deciding vote to Eve.
fn Poll.vote(edit self, who: Size, mind: Mind) {
  if @would_ratify(who, mind) { return }
  @minds[who] = mind
  match mind {
    :in_favor => support_newest(@voters[who], @term_id)
    :undecided =>
      _ = @voters[who].send(Server.voting.take_back(card_on(@voters[who], @term_id).id, none))
    :against => {
      @reasons[who] = "Reason {card_on(@voters[who], @term_id).remarks.size}."
      @voters[who].send(objecting(@term_id, 1, @reasons[who]))
    }
  }
}

fn Poll.current_objections(self) -> List<Text> {
  List
    .filled_by(@minds.size, who => who)
    .filter(who => @minds[who] is :against)
    .map(who => @reasons[who])
}

// Returns whether the ruling is now ratified.
fn Poll.take_turn(edit self, tab: BrowserTab, turn: Turn) -> Bool {
  for vote in turn.before { @vote(vote.who, vote.mind) }
  wait(3s)

  supports = turn.button is :support and tab.is_visible("Support Varnek")
  if not supports and not tab.is_visible("Take back my vote on Varnek") { return false }
  shown = tab.texts(css(".remark p"))
  tab.click(if supports { "Support Varnek" } else { "Take back my vote on Varnek" })
  was_asked = tab.is_visible("Ratify “Varnek”?")
  if was_asked {
    if turn.while_asked is some(vote) { @vote(vote.who, vote.mind) }
    wait(3s)
    tab.click("Ratify")
  }

  mind = if supports { Mind.in_favor } else { :undecided }
  card = card_on(@voters[eve_at], @term_id)
  if card.status is :ratified {
    expect was_asked and @current_objections().all(reason => shown.has(reason))
    return true
  }

  // A deciding vote that was stopped has left no trace, and nothing else stops a taking back.
  saved = match card.my_vote?.stance {
    some(:support) => Mind.in_favor
    some(:object) => :against
    none => :undecided
  }

  if @would_ratify(eve_at, mind) {
    expect saved == @minds[eve_at]
  } else if not supports {
    expect saved is :undecided
  }

  @minds[eve_at] = saved
  false
}

test "an editor ratifies only when asked, and with every current objection on their screen" (
  stories: [[Turn; 5]; 4],
) {
  set_time_limit(5m)
  play(() => {
    dana = editor("Dana", :day)
    voters = ["Ed", "Eli", "Edna", "Emil", "Eve"].map(name => editor(name, :evening))
    tab = voters[eve_at].open_tab("/")
    for i, turns in stories {
      var poll = Poll { term_id: dana.send(opening("Town {i}", "Varnek", 22)), voters }
      poll.vote(0, :in_favor)
      poll.vote(eve_at, :against)

      // Her screen keeps up for the first two rulings, and falls behind for the rest.
      if i == 2 { stop_following(tab) }
      tab.visit("/terms/{poll.term_id}")
      for turn in turns {
        if poll.take_turn(tab, turn) { break }
      }
    }
  })
}
