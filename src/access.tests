import server/access_test { Customer }
import server/scenarios { Reply, TestClient, anonymous }
import server/two_worlds
import ./account { signed_in }
import ./desk { commenting, editor, objecting, opening, replacing, reporter, supporting }
import ./main { play }
import ./people { invited }

// The whole desk works on the same data, so this tests only what each kind of person is refused. It
// finds each export by itself, including any that's added later.
test "each route refuses the people it isn't for" with scenarios {
  set_time_limit(5m)
  access_test.run(play, set_up_users, [:shared("/*")])
}

// This plays a scene twice, changing only a secret, and fails if any route then sends an outsider
// something different.
test "only a chief can tell what someone's email address is" with scenarios {
  set_time_limit(5m)
  two_worlds.run(play, worlds => {
    (chief, (dana, _)) = (signed_in("chief"), invited("Dana", :day))
    _ = worlds.secretly_either(
      owner: chief,
      outsiders: [dana, anonymous()],
      () => chief.post_call(Server.people.invite("Ann", "ann@example.com", none)),
      () => chief.post_call(Server.people.invite("Ann", "amy@example.com", none)),
    )
  })
}

test "only editors can tell what's said in grounds, objections and comments" with scenarios {
  set_time_limit(5m)
  two_worlds.run(play, worlds => {
    Newsroom { eve, outsiders, town } = newsroom()
    _ = worlds.secretly_either(
      owner: eve,
      outsiders: outsiders,
      () => discuss(eve, town, "The mayor told me otherwise."),
      () => discuss(eve, town, "My source is the harbor master."),
    )
  })
}

test "only editors can tell why someone objected before" with scenarios {
  set_time_limit(5m)
  two_worlds.run(play, worlds => {
    Newsroom { eve, outsiders, town } = newsroom()
    eve.send(replacing(town, 1, "Varnek", 22))
    _ = worlds.secretly_either(
      owner: eve,
      outsiders: outsiders,
      () => eve.post_call(objecting(town, 1, "The mayor told me otherwise.")),
      () => eve.post_call(objecting(town, 1, "My source is the harbor master.")),
    )
  })
}

// Everyone sees Eve's rulings and her vote, so she makes those in both worlds.
test "only editors can tell whether there are any grounds or comments" with scenarios {
  set_time_limit(5m)
  two_worlds.run(play, worlds => {
    Newsroom { eve, outsiders, town } = newsroom()
    eve.send(objecting(town, 1))
    _ = worlds.secretly_either(
      owner: eve,
      outsiders: outsiders,
      () => discuss(eve, town, "My source is the harbor master."),
      () => post_twice(eve, town, grounds: none),
    )

    // A later term's id mustn't count the remarks either.
    _ = eve.send(opening("The hill", "Tor", 22))
  })
}

data Newsroom { eve: TestClient, outsiders: List<TestClient>, town: Text }

// Dana posted the town's ruling and Omar objected to it, but both have since left their shifts.
fn newsroom() -> Newsroom {
  ((dana, dana_id), (omar, omar_id)) = (invited("Dana", :day), invited("Omar", :overnight))
  (town, chief) = (dana.send(opening("The town", "Varnek", 22)), signed_in("chief"))
  omar.send(objecting(town, 1))
  for id in [dana_id, omar_id] { chief.send(Server.people.set_shift(id, none)) }
  Newsroom { eve: editor("Eve", :evening), outsiders: [reporter(), dana, omar, anonymous()], town }
}

// Writes the secret in each kind of remark.
fn discuss(author: TestClient, term_id: Str, secret: Str) -> Reply {
  expect post_twice(author, term_id, grounds: secret).status() == 200
  author.send(objecting(term_id, 1, secret))
  author.post_call(commenting(term_id, 1, secret))
}

fn post_twice(author: TestClient, term_id: Str, grounds: Text?) -> Reply {
  _ = author.send(opening("The river", "Orla", 20, grounds: grounds))
  author.post_call(replacing(term_id, 1, "Orla", 20, grounds: grounds))
}

// This is called twice, on one server.
fn set_up_users(name: Str) -> Customer {
  (writer, signed_out, chief) = (invited(name).0, invited("old-{name}").0, signed_in("chief"))
  expect signed_out.post("/_calls/sign_out", "").status() == 204
  (leaver, leaver_id) = invited("left-{name}", :day)
  chief.send(Server.people.set_disabled(leaver_id, true))

  (author, voter) = (editor("day-{name}", :day), editor("evening-{name}", :evening))
  term_id = author.send(opening("Town of {name}", "Old {name}", 22))
  author.send(replacing(term_id, 1, "New {name}", 22))
  voter.send(objecting(term_id, 1, "It isn't {name}."))
  _ = voter.send(supporting(term_id, 2))
  Customer {
    people: [voter, author, copy writer],
    staff: [chief],
    staff_only: ["/_calls/people/*", "/_calls/hours/*", "/_calls/terms/correct"],
    refused: [
      (signed_out, not_for_visitors),
      (leaver, not_for_visitors),
      (writer, not_for_reporters),
    ],
  }
}

const not_for_visitors = """
  /_calls/* except /_calls/account/sign_in /_calls/reset/* /_calls/session /_calls/sign_out
  """

const not_for_reporters = """
  /_calls/* except /_calls/account/* /_calls/reset/* /_calls/session /_calls/sign_out
  /_calls/stylebook/entries /_calls/terms/detail /_calls/handover/* /_calls/changes/recent
  /_calls/mentions/search
  """
