// These tests break each rule in `State.rules` on purpose. The mutations never do, so nothing else
// would notice if a rule were weakened or removed.
import ../share/disciplines { Discipline }
import ../share/ranges { Value }
import ./dimension { Limits }
import ./team { details_of, position }

const lead = Author { id: "lead", role: :lead }
const sam = Author { id: "sam", role: :structures }
const bea = Author { id: "bea", role: :brakes }

fn limits(discipline: Discipline, low: Value, high: Value) -> Limits {
  Limits { discipline, position: position(low, high), stated_at: Moment.epoch() }
}

fn blank() -> Dimension { Dimension { details: details_of("Axle"), unit: "mm" } }

// Its limits overlap from 410 to 430.
fn axle() -> Dimension {
  var sample = blank()
  sample.limits["sam"] = limits(:structures, 400, 450)
  sample.limits["bea"] = limits(:brakes, 410, 500)
  sample.limits["tom"] = limits(:stowage, 380, 430)
  sample
}

// Returns the rule that stops this change to a State that has `start`, or "" if none does.
fn broken_in_state(author: Author, start: Dimension, change: fn(edit State)) -> Text {
  var before = State {}
  before.dimensions.put("1", Private(team, start))
  var after = copy before, tx = saved_state.fake_tx(author.id, Moment.epoch(), author.role.rank)
  change(edit after)
  saved_state.run_rules(before, after, edit tx)
  "{tx.broken_rule?.text() else ""}"
}

// The same for a change to that dimension.
fn broken(author: Author, start: Dimension, change: fn(edit Dimension)) -> Text {
  var changed = copy start
  change(edit changed)
  broken_in_state(author, start, db => db.save("1", changed))
}

test "only a lead can set someone else's name" {
  expect broken_in_state(each(sam, lead), axle(), db => db.names.put("sam", "Sam")) == ""
  expect broken_in_state(bea, axle(), db => db.names.put("sam", "Sam")).contains("name")
}

test "only a lead adds a dimension, it starts blank, and it's never deleted" {
  expect broken_in_state(lead, axle(), db => db.save("2", blank())) == ""
  expect broken_in_state(sam, axle(), db => db.save("2", blank())).contains("starts blank")
  expect broken_in_state(lead, axle(), db => db.save("2", axle())).contains("starts blank")
  expect broken_in_state(lead, axle(), db => db.dimensions.remove("1")).contains("never deleted")
  expect broken_in_state(lead, axle(), db => db.dimensions.put("1", Private("mal", axle())))
    .contains("never deleted")
}

test "only a lead edits a dimension, and nobody changes its unit" {
  expect broken(lead, axle(), it => { it.details.name = "Strut" }) == ""
  expect broken(sam, axle(), it => { it.details.name = "Strut" }).contains("only a lead edits")
  expect broken(lead, axle(), it => { it.unit = "in" }).contains("unit")
}

test "only a specialist sets their own limits" {
  wider = limits(:structures, 0, 900)
  expect broken(sam, axle(), it => { it.limits["sam"] = wider }) == ""
  expect broken(each(lead, bea), axle(), it => { it.limits[each("sam", "lead", "bea")] = wider })
    .contains("sets their")
  expect broken(sam, axle(), it => { it.limits["sue"] = wider }).contains("sets their")
}

test "only a specialist removes their own limits" {
  expect broken(sam, axle(), it => it.remove_limits("sam")) == ""
  expect broken(each(lead, bea), axle(), it => it.remove_limits("sam")).contains("removes their")
}
