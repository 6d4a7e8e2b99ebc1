// These tests break each rule in `State.rules` on purpose. The mutations never do, so nothing else
// would notice if a rule were weakened or removed.
import ./ruling { hour, provisional, ratified }
import ./texts { Wording }

const first = ("town", 1)
const second = ("town", 2)

// Dana's ruling on the town lapses at hour 8. Eve and Omar are on other shifts.
fn sample_desk() -> State {
  var db = State {}
  for id in ["dana", "dev"] { db.roster.put(id, :day) }
  db.roster.put("eve", :evening)
  db.roster.put("omar", :overnight)
  db.terms.put("town", Term { name: "The town", kind: :place })
  db.rulings.put(first, provisional("Varnek", 8))
  db
}

fn is_allowed(
  user_id: Str,
  role: Role = :member,
  at: Int = 0,
  before: State = sample_desk(),
  make_edit: fn(edit State),
) -> Bool {
  var after = copy before, tx = saved_state.fake_tx(user_id, hour(at), role.rank())
  make_edit(edit after)
  saved_state.run_rules(before, after, edit tx)
  tx.broken_rule is none
}

test "only a chief sets someone else's name" {
  expect is_allowed("dana", db => db.names.put("dana", "Dana"))
  expect not is_allowed("eve", db => db.names.put("dana", "Dana"))
  expect is_allowed("eve", role: :chief, db => db.names.put("dana", "Dana"))
}

test "nobody is given another account's name, though two who share one can keep it" {
  var before = sample_desk()
  for (id, name) in [("dana", "Dana"), ("eve", "Eve O'Neil"), ("dev", "Eve O'Neil")] {
    before.names.put(id, name)
  }

  taken: UserName = "EVE O’NEIL"
  expect not is_allowed(
    "dana",
    role: :chief,
    before: before,
    db => db.names.put(each("dana", "omar"), taken),
  )
  expect is_allowed("dev", before: before, db => db.names.put("dev", taken))
}

test "only a chief puts people on shifts" {
  expect not is_allowed(each("dana", "eve"), db => db.roster.put("dana", :overnight))
  expect is_allowed("eve", role: :chief, db => db.roster.put("dana", :overnight))
}

test "only a chief sets the hours" {
  expect not is_allowed("dana", db => { db.schedule.zone_name = "Asia/Tokyo" })
  expect is_allowed("eve", role: :chief, db => { db.schedule.zone_name = "Asia/Tokyo" })
}

test "a term is never removed, and only a chief renames it" {
  renamed = Term { name: "The river", kind: :place }
  expect is_allowed("eve", role: :chief, db => db.terms.put("town", renamed))
  expect not is_allowed("dana", db => db.terms.put("town", renamed))
  expect not is_allowed("eve", role: :chief, db => db.terms.remove("town"))
}

test "a term isn't given another's name, though two that share one can still be corrected" {
  var before = sample_desk()
  before.terms.put("straight", Term { name: "Dockers' union", kind: :group })
  before.terms.put("curly", Term { name: "Dockers’ union", kind: :group })
  taken = Term { name: "DOCKERS‘ UNION", kind: :other }
  expect not is_allowed(
    "eve",
    role: :chief,
    before: before,
    db => db.terms.put(each("town", "new"), taken),
  )
  expect is_allowed("eve", role: :chief, before: before, db => db.terms.put("curly", taken))
}

test "an editor posts a ruling in their own name, to expire soon" {
  fair = provisional("Varnik", 8)
  expect is_allowed("dana", db => db.rulings.put(second, fair))
  expect not is_allowed(each("dev", "rita"), role: :chief, db => db.rulings.put(second, fair))
  expect not is_allowed("dana", at: 1, db => db.rulings.put(second, fair))
  expect not is_allowed("dana", db => db.rulings.put(each(("town", 0), ("river", 1)), fair))
  expect not is_allowed("dana", db => db.rulings.put(second, provisional("Varnik", each(0, 169))))
}

test "a ruling can't misstate its author's shift, or who was on it" {
  var wrong_shift = provisional("Varnik", 8), wrong_crew = provisional("Varnik", 8)
  wrong_shift.posting.shift = :evening
  wrong_shift.posting.crew = ["eve"]
  wrong_crew.posting.crew = ["dana"]
  expect not is_allowed("dana", db => db.rulings.put(second, wrong_shift))
  expect not is_allowed("dana", db => db.rulings.put(second, wrong_crew))
}

test "a ruling is never reworded, extended or removed" {
  altered = each(provisional("Varnik", 8), provisional("Varnek", 9))
  expect not is_allowed("dana", role: :chief, db => db.rulings.put(first, altered))
  expect not is_allowed("dana", role: :chief, db => db.rulings.remove(first))
}

test "nobody can add to a ruling's list, reorder it or empty it" {
  var before = sample_desk()
  before.rulings.put(first, listing("Varnek", ["Varneck", "Warnek"]))
  altered = listing("Varnek", each(["Varneck", "Warnek", "Varnik"], ["Warnek", "Varneck"], []))
  expect not is_allowed("dana", role: :chief, before: before, db => db.rulings.put(first, altered))
}

test "a new ruling doesn't contradict another term" {
  var before = sample_desk()
  before.rulings.put(first, listing("Varnek", ["Varneck"]))
  before.terms.put("city", Term { name: "The city", kind: :place })
  clashing = each(listing("VARNECK", []), listing("Varnik", ["Orla", "varnek"]))
  expect not is_allowed("dana", before: before, db => db.rulings.put(("city", 1), clashing))
  expect is_allowed("dana", before: before, db => db.rulings.put(second, clashing))
}

fn listing(wording: Str, dont_write: List<Wording>) -> Ruling {
  var saved = provisional(wording, 8)
  saved.posting.dont_write = dont_write
  saved
}

test "a ruling can't be posted with votes already on it" {
  expect not is_allowed("dana", db => db.rulings.put(second, ratified("Varnik")))
}

// Records support as if it were hour 0, whoever is asking and whatever the time really is.
fn force_support(edit db: State, editor_id: Str, shift: Shift) {
  saved = db.rulings.get(first) else panic("the sample has it")
  db.rulings.put(first, saved.with_vote(editor_id, shift, :support, hour(0)))
}

test "voting ends when a ruling is ratified or expires" {
  expect is_allowed("eve", at: 7, db => force_support(edit db, "eve", :evening))
  expect not is_allowed("eve", at: 8, db => force_support(edit db, "eve", :evening))

  var settled = sample_desk()
  force_support(edit settled, "eve", :evening)
  unsettled = settled.rulings.get(first) else panic("the sample has it")
  force_support(edit settled, "omar", :overnight)
  expect not is_allowed("omar", before: settled, db => db.rulings.put(first, unsettled))
}

test "an editor casts only their own vote" {
  expect not is_allowed("omar", role: :chief, db => force_support(edit db, "eve", :evening))
  expect not is_allowed("rita", db => force_support(edit db, "rita", :evening))
  expect not is_allowed("eve", db => force_support(edit db, "eve", :overnight))

  var supported = sample_desk()
  force_support(edit supported, "eve", :evening)
  expect not is_allowed(
    "omar",
    before: supported,
    db => db.rulings.put(first, provisional("Varnek", 8)),
  )
}

test "an editor's remark is their own, and stays" {
  key = ("town", 1, 1)
  remark = Remark { kind: :comment, text: "Why?", at: hour(0) }
  expect is_allowed("dev", db => db.remarks.put(key, Private("dev", remark)))
  expect not is_allowed("eve", db => db.remarks.put(key, Private("dev", remark)))
  expect not is_allowed("rita", db => db.remarks.put(key, Private("rita", remark)))

  var discussed = sample_desk()
  discussed.remarks.put(key, Private("dev", remark))
  expect not is_allowed("dev", before: discussed, db => db.remarks.remove(key))
}

test "a ruling has a term, and its number leaves no gap" {
  var damaged = sample_desk()
  expect damaged.has_valid_rulings()
  (key, stray) = (each(("town", 0), ("town", 3), ("river", 1)), provisional("Varnik", 8))
  damaged.rulings.put(key, stray)
  expect not damaged.has_valid_rulings()

  supported = stray.with_vote("eve", :evening, :support, hour(0))
  expect not is_allowed("eve", before: damaged, db => db.rulings.put(key, supported))
}

// The proof of `history_of` takes the store's word for how its keys are ordered and grouped.
test "a long history is in order, and has nothing from a term whose id begins the same way" {
  var db = State {}
  for number in reverse 1..=300 {
    db.rulings.put(("town", number), provisional("{number}", 8))
    db.rulings.put(("town2", number), provisional("other", 8))
  }

  expect db.history_of("town").map(saved => Text(saved.posting.wording))
    == List.filled_by(300, i => "{i + 1}")
}
