// These break each rule about stack-ups on purpose, as store_rules.tests does for the others.
import ../share/details { Details }
import ../share/event { Statement }
import ../share/positions { Limits }
import ../share/ranges { Range, Value, between }
import ../share/spans
import ./dimension { Agreement }
import ./gear { times }
import ./team { position }
import ./trial { Trial }

const lead = Author { id: "lead", role: :lead }

fn blank(name: Str) -> Dimension {
  Dimension { details: Details { name, description: "", asked: [:stowage] }, unit: "mm" }
}

fn with_limits(name: Str, low: Value, high: Value) -> Dimension {
  var sample = blank(name)
  sample.limits["tom"] = Limits {
    discipline: :stowage,
    position: position(low, high),
    stated_at: Moment.epoch(),
  }

  sample
}

// A change to a design in which Tom accepts 0 to 10 for "leg" and for "tire", and 0 to 8 for their
// "sum".
fn on_a_sum(author: Author) -> Trial {
  var trial = Trial(author)
  for id in ["leg", "tire"] { trial.given(id, with_limits(id, 0, 10)) }
  parts = [times(1, "leg"), times(1, "tire")]
  trial.given("sum", Dimension { ..with_limits("sum", 0, 8), parts, part_wordings: [0, 0] })
  trial
}

test "a stack-up keeps its parts, and is never agreed itself" {
  var trial = on_a_sum(lead)
  trial.save_edit("sum", :added, it => match each(1, 2, 3) {
    1 => it.parts[0].factor = 2
    2 => it.parts.clear()
    else => { _ = it.agree(between(1, 2)) }
  })

  expect trial.broken().contains("keeps its parts")
}

const unreal = "a stack-up has two to six different parts, which are in use"

test "a stack-up is added with different parts, which exist and aren't stack-ups" {
  var trial = on_a_sum(lead)
  others = each<List<Text>>(["tire"], [], ["leg"], ["sum"], ["new"], ["made-up"])
  parts = [times(1, "leg")] + others.map(id => times(1, id))
  trial.save("new", Dimension { ..blank("new"), parts, part_wordings: parts.map(_ => 0) }, :added)
  expect trial.broken() == if others == ["tire"] { "" } else { unreal }
}

test "a stack-up that isn't archived has no archived part" {
  var trial = on_a_sum(lead)
  if each(true, false) {
    trial.save_edit("leg", :archived, it => { it.is_archived = true })
  } else {
    for id in ["sum", "leg"] {
      trial.given_edit(id, it => { it.is_archived = true })
    }

    trial.save_edit("sum", :restored, it => { it.is_archived = false })
  }

  expect trial.broken() == unreal
}

test "a part is agreed only once its stack-ups have heard each discipline, or are archived" {
  var trial = on_a_sum(lead)
  is_archived = each(false, true)
  trial.given_edit("sum", it => { it = Dimension { ..it, wording: 1, is_archived } })
  trial.step("leg", between(1, 2))
  expect if is_archived { trial.broken() == "" } else { trial.broken().contains("have heard") }
}

// Both parts are agreed at 1 to 4, and Tom changes his highest value for their sum.
fn tom_states(high: Value) -> Trial {
  var trial = on_a_sum(Author { id: "tom", role: :stowage })
  for id in ["leg", "tire"] {
    trial.given_edit(id, it => { _ = it.agree(between(1, 4)) })
  }

  statement = Statement {
    discipline: :stowage,
    position: position(0, high),
    earlier: between(0, 8),
    reopened: none,
  }

  trial.save_edit("sum", :stated(statement), it => {
    it.limits = with_limits("sum", 0, high).limits
  })

  trial
}

fn reopen(edit trial: Trial, id: Str, cause: Str = "sum", range: Range = between(1, 4)) {
  trial.save_edit(id, :knocked_on, it => it.reopen(), knock_on: :reopened(cause, range))
}

test "limits that exclude an agreed sum reopen every part" {
  var trial = tom_states(7.999)
  reopened = each<List<Text>>(["leg", "tire"], ["leg"], [])
  for id in reopened { reopen(edit trial, id) }
  expect if reopened.size == 2 {
    trial.broken() == ""
  } else {
    trial.broken().contains("every part")
  }
}

test "a specialist can't reopen parts by limits that hold their sum" {
  var trial = tom_states(9)
  for id in ["leg", "tire"] { reopen(edit trial, id) }
  expect trial.broken() == "only a lead agrees a range"
}

test "an entry can't be wrong about the stack-up that reopened a part, or the range" {
  var trial = tom_states(7)
  reopen(edit trial, "leg")
  if each(true, false) {
    reopen(edit trial, "tire", cause: "leg")
    expect trial.broken().contains("reopens a part only if")
  } else {
    reopen(edit trial, "tire", range: between(1, 3))
    expect trial.broken() == "an entry says just what was done"
  }
}

test "no sum stays agreed that someone can't accept" {
  var trial = on_a_sum(lead)
  trial.given_edit("leg", it => { _ = it.agree(between(1, 4)) })
  (factor, high, fits) = each<(spans.Factor, Value, Bool)>(
    (1, 4, true),
    (1, 4.001, false),
    (-1, 1, true),
    (-1, 1.001, false),
  )
  trial.given_edit("sum", it => { it.parts[1].factor = factor })
  trial.step("tire", between(0, high))
  expect trial.broken() == if fits { "" } else { "no sum stays agreed that someone can't accept" }
}

const behind = "a part's rewording is its stack-ups' too"

fn take_in_rewording(edit trial: Trial, wording: Int) {
  trial.save_edit("sum", :knocked_on, it => {
    it = Dimension { ..it, wording, part_wordings: [1, 0] }
  }, knock_on: :reworded([0, 0], [1, 0]))
}

test "a part's rewording is its stack-ups' too, and is counted there" {
  var trial = on_a_sum(lead)
  details = blank("strut").details
  trial.save_edit("leg", :reworded(blank("leg").details, details, none), it => {
    _ = it.set_details(details)
  })

  (wording, expected) =
    each<(Int?, Text)>((1, ""), (0, "no range stays agreed through a rewording"), (none, behind))
  if wording is some(count) { take_in_rewording(edit trial, count) }
  expect trial.broken() == expected
}

test "a stack-up can't make up a part's rewording, or miss one by being archived" {
  var trial = on_a_sum(lead)
  if each(true, false) {
    take_in_rewording(edit trial, 1)
  } else {
    trial.given_edit("sum", it => { it.is_archived = true })
    trial.given_edit("leg", it => { it.wording = 1 })
    trial.save_edit("sum", :restored, it => { it.is_archived = false })
  }

  expect trial.broken() == behind
}
