// These break each rule about stack-ups on purpose, as state.tests does for the others.
import server/private_rows { Private }
import server/saved_state { Tx }
import ../share/ranges { Range, Value, between }
import ../share/spans
import ./dimension { Agreement, Details, Limits }
import ./event { Event, KnockOn, Statement }
import ./gear { times }
import ./state { team_id }
import ./team { position }

const lead = Author { id: "lead", role: :lead }

fn blank(name: Str) -> Dimension {
  Dimension { details: Details { name, description: "", asked: [:stowage] }, unit: "mm" }
}

fn with_limits(name: Str, low: Value, high: Value) -> Dimension {
  var sample = blank(name)
  sample.limits["tom"] = Limits {
    discipline: :stowage,
    position: position(low, high),
    stated_at: Moment.epoch(),
  }

  sample
}

// A change that's being made, to a design in which Tom accepts 0 to 10 for "leg" and for "tire",
// and 0 to 8 for their "sum".
type Trial { before: State, after: State, tx: Tx }

fn Trial.new(author: Author) -> Trial {
  var start = State {}
  sum = Dimension {
    ..with_limits("sum", 0, 8),
    parts: [times(1, "leg"), times(1, "tire")],
    part_wordings: [0, 0],
  }

  for saved in [with_limits("leg", 0, 10), with_limits("tire", 0, 10), sum] {
    start.dimensions.put(saved.details.name, Private(team_id, saved))
  }

  Trial {
    before: copy start,
    after: start,
    tx: saved_state.fake_tx(author.id, Moment.epoch(), author.role.rank),
  }
}

fn Trial.edited(self, id: Str, change: fn(edit Dimension)) -> Dimension {
  var saved = find(@after, id) else blank(id)
  change(edit saved)
  saved
}

// Edits the design that the change starts from.
fn Trial.given(edit self, id: Str, change: fn(edit Dimension)) {
  @before.dimensions.put(id, Private(team_id, @edited(id, change)))
  @after = copy @before
}

fn Trial.save(
  edit self,
  id: Str,
  event: Event,
  change: fn(edit Dimension),
  knock_on: KnockOn? = none,
) {
  saved = @edited(id, change)
  @after.save(edit @tx, id, saved, event, knock_on: knock_on)
}

// Returns the rule that stops the change, or "" if none does.
fn Trial.broken(edit self) -> Text {
  saved_state.run_rules(@before, @after, edit @tx)
  "{@tx.broken_rule?.text() else ""}"
}

test "a stack-up keeps its parts, and is never agreed itself" {
  var trial = Trial(lead)
  trial.save("sum", :added, it => match each(1, 2, 3) {
    1 => it.parts[0].factor = 2
    2 => it.parts.clear()
    else => { _ = it.agree(between(1, 2)) }
  })

  expect trial.broken().contains("keeps its parts")
}

const unreal = "a stack-up has two to six different parts, which are in use"

test "a stack-up is added with different parts, which exist and aren't stack-ups" {
  var trial = Trial(lead)
  others = each<List<Text>>(["tire"], [], ["leg"], ["sum"], ["new"], ["made-up"])
  trial.save("new", :added, it => {
    it.parts = [times(1, "leg")] + others.map(id => times(1, id))
    it.part_wordings = it.parts.map(_ => 0)
  })

  expect trial.broken() == if others == ["tire"] { "" } else { unreal }
}

test "a stack-up that isn't archived has no archived part" {
  var trial = Trial(lead)
  if each(true, false) {
    trial.save("leg", :archived, it => { it.is_archived = true })
  } else {
    for id in ["sum", "leg"] {
      trial.given(id, it => { it.is_archived = true })
    }

    trial.save("sum", :restored, it => { it.is_archived = false })
  }

  expect trial.broken() == unreal
}

fn Trial.step(edit self, id: Str, range: Range) {
  @save(id, :agreed(1, range), it => { _ = it.agree(range) })
}

test "a part is agreed only once its stack-ups have heard each discipline, or are archived" {
  var trial = Trial(lead)
  is_archived = each(false, true)
  trial.given("sum", it => { it = Dimension { ..it, wording: 1, is_archived } })
  trial.step("leg", between(1, 2))
  expect if is_archived { trial.broken() == "" } else { trial.broken().contains("have heard") }
}

// Both parts are agreed at 1 to 4, and Tom changes his highest value for their sum.
fn tom_states(high: Value) -> Trial {
  var trial = Trial(Author { id: "tom", role: :stowage })
  for id in ["leg", "tire"] {
    trial.given(id, it => { _ = it.agree(between(1, 4)) })
  }

  statement = Statement {
    discipline: :stowage,
    position: position(0, high),
    earlier: between(0, 8),
    reopened: none,
  }

  trial.save("sum", :stated(statement), it => { it.limits = with_limits("sum", 0, high).limits })
  trial
}

fn Trial.reopen(edit self, id: Str, cause: Str = "sum", range: Range = between(1, 4)) {
  @save(id, :knocked_on, it => it.reopen(), knock_on: :reopened(cause, range))
}

test "limits that exclude an agreed sum reopen every part" {
  var trial = tom_states(7.999)
  reopened = each<List<Text>>(["leg", "tire"], ["leg"], [])
  for id in reopened { trial.reopen(id) }
  expect if reopened.size == 2 {
    trial.broken() == ""
  } else {
    trial.broken().contains("every part")
  }
}

test "a specialist can't reopen parts by limits that hold their sum" {
  var trial = tom_states(9)
  for id in ["leg", "tire"] { trial.reopen(id) }
  expect trial.broken() == "only a lead agrees a range"
}

test "an entry can't be wrong about the stack-up that reopened a part, or the range" {
  var trial = tom_states(7)
  trial.reopen("leg")
  if each(true, false) {
    trial.reopen("tire", cause: "leg")
    expect trial.broken().contains("reopens a part only if")
  } else {
    trial.reopen("tire", range: between(1, 3))
    expect trial.broken() == "an entry says just what was done"
  }
}

test "no sum stays agreed that someone can't accept" {
  var trial = Trial(lead)
  trial.given("leg", it => { _ = it.agree(between(1, 4)) })
  (factor, high, fits) = each<(spans.Factor, Value, Bool)>(
    (1, 4, true),
    (1, 4.001, false),
    (-1, 1, true),
    (-1, 1.001, false),
  )
  trial.given("sum", it => { it.parts[1].factor = factor })
  trial.step("tire", between(0, high))
  expect trial.broken() == if fits { "" } else { "no sum stays agreed that someone can't accept" }
}

const behind = "a part's rewording is its stack-ups' too"

fn Trial.take_in_rewording(edit self, wording: Int) {
  @save("sum", :knocked_on, it => {
    it = Dimension { ..it, wording, part_wordings: [1, 0] }
  }, knock_on: :reworded([0, 0], [1, 0]))
}

test "a part's rewording is its stack-ups' too, and is counted there" {
  var trial = Trial(lead)
  details = blank("strut").details
  trial.save("leg", :reworded(blank("leg").details, details, none), it => {
    _ = it.set_details(details)
  })

  (wording, expected) =
    each<(Int?, Text)>((1, ""), (0, "no range stays agreed through a rewording"), (none, behind))
  if wording is some(count) { trial.take_in_rewording(count) }
  expect trial.broken() == expected
}

test "a stack-up can't make up a part's rewording, or miss one by being archived" {
  var trial = Trial(lead)
  if each(true, false) {
    trial.take_in_rewording(1)
  } else {
    trial.given("sum", it => { it.is_archived = true })
    trial.given("leg", it => { it.wording = 1 })
    trial.save("sum", :restored, it => { it.is_archived = false })
  }

  expect trial.broken() == behind
}
