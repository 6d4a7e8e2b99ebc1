// These tests break each rule in `State.rules` on purpose. The mutations never do, so nothing else
// would notice if a rule were weakened or removed.

fn is_allowed(user_id: Str, role: Role = :member, make_edit: fn(edit State)) -> Bool {
  before = State {}
  var after = copy before, tx = saved_state.fake_tx(user_id, Moment.epoch(), role.rank())
  make_edit(edit after)
  saved_state.run_rules(before, after, edit tx)
  tx.broken_rule is none
}

test "only a chief sets someone else's name" {
  expect is_allowed("dana", db => db.names.put("dana", "Dana"))
  expect not is_allowed("eve", db => db.names.put("dana", "Dana"))
  expect is_allowed("eve", role: :chief, db => db.names.put("dana", "Dana"))
}

test "only a chief puts people on shifts" {
  expect not is_allowed(each("dana", "eve"), db => db.roster.put("dana", :overnight))
  expect is_allowed("eve", role: :chief, db => db.roster.put("dana", :overnight))
}
