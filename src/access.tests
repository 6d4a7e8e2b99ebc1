import server/access_test { Customer }
import server/scenarios { anonymous }
import server/two_worlds
import ./account { signed_in }
import ./main { play }
import ./people { invited }

// The whole desk works on the same data, so this tests only what each kind of person is refused. It
// finds each export by itself, including any that's added later.
test "each route refuses the people it isn't for" with scenarios {
  set_time_limit(5m)
  access_test.run(play, set_up_users, [:shared("/*")])
}

// This plays a scene twice, changing only a secret, and fails if any route then sends an outsider
// something different.
test "only a chief can tell what someone's email address is" with scenarios {
  set_time_limit(5m)
  two_worlds.run(play, worlds => {
    (chief, (dana, _)) = (signed_in("chief"), invited("Dana", :day))
    _ = worlds.secretly_either(
      owner: chief,
      outsiders: [dana, anonymous()],
      () => chief.post_call(Server.people.invite("Ann", "ann@example.com", none)),
      () => chief.post_call(Server.people.invite("Ann", "amy@example.com", none)),
    )
  })
}

// This is called twice, on one server.
fn set_up_users(name: Str) -> Customer {
  (reporter, signed_out, chief) = (invited(name).0, invited("old-{name}").0, signed_in("chief"))
  expect signed_out.post("/_calls/sign_out", "").status() == 204
  ((editor, _), (leaver, leaver_id)) = (invited("day-{name}", :day), invited("left-{name}", :day))
  chief.send(Server.people.set_disabled(leaver_id, true))
  Customer {
    people: [editor, reporter],
    staff: [chief],
    staff_only: ["/_calls/people/*"],
    refused: [(signed_out, not_for_visitors), (leaver, not_for_visitors)],
  }
}

const not_for_visitors = """
  /_calls/* except /_calls/account/sign_in /_calls/reset/* /_calls/session /_calls/sign_out
  """
