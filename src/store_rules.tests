// These tests break each rule in `State.rules` on purpose. The mutations never do, so nothing else
// would notice if a rule were weakened or removed.
import server/private_rows { Private }
import ../share/details { Asked, Details }
import ../share/disciplines { Discipline }
import ../share/event { Comeback, Entry, Event, Statement }
import ../share/positions { Limits }
import ../share/ranges { Range, Value, between }
import ./dimension { Agreement, Dimension }
import ./state { UserName }
import ./team { details_of, position }
import ./trial { Trial }

const lead = Author { id: "lead", role: :lead }
const sam = Author { id: "sam", role: :structures }
const bea = Author { id: "bea", role: :brakes }

fn limits(discipline: Discipline, low: Value, high: Value) -> Limits {
  Limits { discipline, position: position(low, high), stated_at: Moment.epoch() }
}

fn blank(name: Str = "Axle") -> Dimension { Dimension { details: details_of(name), unit: "mm" } }

// Its limits overlap from 410 to 430.
fn axle() -> Dimension {
  var sample = blank()
  sample.limits["sam"] = limits(:structures, 400, 450)
  sample.limits["bea"] = limits(:brakes, 410, 500)
  sample.limits["tom"] = limits(:stowage, 380, 430)
  sample
}

fn entry_by(author_id: Str, at: Moment = Moment.epoch()) -> Private<Entry> {
  Private(team_id, Entry { author_id, at, event: :commented("Why?") })
}

// A change to a design whose only dimension is `start`. Its id is "1", and it has one comment.
fn trial_by(author: Author, start: Dimension) -> Trial {
  var trial = Trial(author)
  trial.before.history.put(("1", "0"), entry_by("lead"))
  trial.given("1", start)
  trial
}

// Returns the rule that stops an edit of that dimension, or "" if none does. The history's rules
// come last, so only an edit that the others allow needs the right `event`.
fn broken(
  author: Author,
  start: Dimension,
  change: fn(edit Dimension),
  event: Event = :added,
) -> Text {
  trial_by(author, start).broken_by(it => it.save_edit("1", event, change))
}

// Sam's limits were 400 to 450.
fn sam_states(low: Value, high: Value, reopening: Range? = none) -> Statement {
  Statement {
    discipline: :structures,
    position: position(low, high),
    earlier: between(400, 450),
    reopened: reopening,
  }
}

fn renaming(from: Str, to: Str) -> Event { :reworded(details_of(from), details_of(to), none) }

fn rename(edit saved: Dimension, name: Str) { _ = saved.set_details(details_of(name)) }

test "only a lead can set someone else's name" {
  expect trial_by(each(sam, lead), axle()).broken_by(it => it.after.names.put("sam", "Sam")) == ""
  expect trial_by(bea, axle()).broken_by(it => it.after.names.put("sam", "Sam")).contains("name")
}

test "a name can't set the direction of the text after it" {
  expect trial_by(sam, axle()).broken_by(it => it.after.names.put("sam", "דנה לוי")) == ""
  name = each<UserName>("Sam\u{202e}", "\u{202a}Sam", "S\u{2067}am")
  expect trial_by(sam, axle())
    .broken_by(it => it.after.names.put("sam", name))
    .contains("direction")
}

test "only a lead adds a dimension, it starts blank, and it's never deleted" {
  expect trial_by(lead, axle()).broken_by(it => it.save("2", blank(name: "Strut"), :added)) == ""
  expect trial_by(sam, axle())
    .broken_by(it => it.save("2", blank(name: "Strut"), :added))
    .contains("starts blank")
  expect trial_by(lead, axle())
    .broken_by(it => it.save("2", axle(), :added))
    .contains("starts blank")
  already_agreed = Dimension { ..blank(), agreement: agreed(410, 430).agreement }
  expect trial_by(lead, axle())
    .broken_by(it => it.save("2", already_agreed, :added))
    .contains("starts blank")
  expect trial_by(lead, axle())
    .broken_by(it => it.after.dimensions.remove("1"))
    .contains("never deleted")
  expect trial_by(lead, axle())
    .broken_by(it => it.after.dimensions.put("1", Private("mal", axle())))
    .contains("never deleted")
}

test "only a lead edits a dimension, and nobody changes its unit" {
  expect broken(lead, axle(), it => rename(edit it, "Strut"), event: renaming("Axle", "Strut"))
    == ""
  expect broken(sam, axle(), it => { it.details.name = "Strut" }).contains("only a lead edits")
  expect broken(sam, axle(), it => { it.details.asked = [:brakes] }).contains("only a lead edits")
  expect broken(lead, axle(), it => { it.unit = "in" }).contains("unit")
}

test "only a lead archives a dimension, which then doesn't change" {
  archived = Dimension { ..axle(), is_archived: true }
  expect broken(lead, archived, it => { it.is_archived = false }, event: :restored) == ""
  expect broken(sam, axle(), it => { it.is_archived = true }).contains("or archives")
  expect broken(sam, archived, it => it.remove_limits("sam")).contains("an archived")
  expect broken(lead, archived, it => { it.details.name = "Strut" }).contains("an archived")
  expect broken(lead, archived, it => { _ = it.agree(between(420, 420)) }).contains("an archived")
}

const name_is_shared = "dimensions that aren't archived never share a name"

// A lead saves `changed` over `start`, while there's an "Axle".
fn beside_axle(start: Dimension, changed: Dimension, event: Event) -> Trial {
  var trial = trial_by(lead, axle())
  trial.given("2", start)
  trial.save("2", changed, event)
  trial
}

test "a name that's in use can't be taken by adding, renaming or restoring" {
  same = blank(name: each("Axle", "aXLE", " Axle ", "Ax\u{ad}le"))
  expect trial_by(lead, axle()).broken_by(it => it.save("2", same, :added)) == name_is_shared
  expect beside_axle(blank(name: "Strut"), same, renaming("Strut", same.details.name)).broken()
    == name_is_shared
  expect beside_axle(Dimension { ..same, is_archived: true }, same, :restored).broken()
    == name_is_shared
}

test "a dimension can take an archived one's name, or its own in another case" {
  archived = Dimension { ..axle(), is_archived: true }
  expect trial_by(lead, archived).broken_by(it => it.save("2", blank(), :added)) == ""
  shouted = blank(name: "STRUT")
  expect beside_axle(blank(name: "Strut"), shouted, :revised(details_of("Strut"), shouted.details))
      .broken()
    == ""
}

test "only a specialist sets their own limits" {
  wider = limits(:structures, 0, 900)
  expect broken(sam, axle(), it => { it.limits["sam"] = wider }, event: :stated(sam_states(0, 900)))
    == ""
  expect broken(each(lead, bea), axle(), it => { it.limits[each("sam", "lead", "bea")] = wider })
    .contains("sets their")
  expect broken(sam, axle(), it => { it.limits["sue"] = wider }).contains("sets their")
}

test "only a specialist removes their own limits" {
  expect broken(sam, axle(), it => it.remove_limits("sam"), event: :withdrew(between(400, 450)))
    == ""
  expect broken(each(lead, bea), axle(), it => it.remove_limits("sam")).contains("removes their")

  // Otherwise a specialist who became a lead could clear their own limits out of the way.
  former = Author { id: "sam", role: each(:observer, :lead) }
  expect broken(former, axle(), it => it.remove_limits("sam")).contains("removes their")

  // Ben is in brakes too, but Bea has no account, so nothing says that she has left.
  var with_ben = axle()
  with_ben.limits["ben"] = limits(:brakes, 0, 900)
  ben = Author { id: "ben", role: :brakes }
  expect broken(ben, with_ben, it => it.remove_limits("bea")).contains("removes their")
}

// Ben removes a brakes specialist's limits. Her account now has `her_role`, and Ben has limits of
// his own if there's a discipline in `his_limits`.
fn handing_over(
  her_role: Role,
  is_disabled: Bool,
  his_role: Role,
  his_limits: Discipline?,
  sets_aside: Bool = true,
) -> Trial {
  var trial = trial_by(Author { id: "ben", role: his_role }, blank()), saved = blank()
  her_id = trial.given_account(her_role, is_disabled: is_disabled)
  if his_limits is some(discipline) { saved.limits["ben"] = limits(discipline, 0, 900) }
  saved.limits[her_id] = limits(:brakes, 410, 500)
  trial.given("1", saved)
  if sets_aside { saved.set_limits_aside(her_id) } else { saved.remove_limits(her_id) }
  trial.save("1", saved, :replaced("Bea", between(410, 500)), leaver_id: her_id)
  trial
}

test "a successor may remove the limits of someone who is disabled or has another role" {
  expect handing_over(:brakes, true, :brakes, :brakes).broken() == ""
  other_role = each<Role>(:waiting, :observer, :structures, :stowage, :lead)
  expect handing_over(other_role, each(false, true), :brakes, :brakes).broken() == ""
}

test "a successor has to set a leaver's limits aside, and can't discard them" {
  expect handing_over(:brakes, true, :brakes, :brakes, sets_aside: false)
    .broken()
    .contains("removes their")
}

test "nobody is the successor of someone who hasn't left" {
  expect handing_over(:brakes, false, :brakes, :brakes).broken().contains("removes their")
}

// Ben's own limits are from when he was in brakes.
test "a successor has to be in the leaver's discipline" {
  his_role = each<Role>(:waiting, :observer, :structures, :stowage, :lead)
  expect handing_over(:brakes, true, his_role, :brakes).broken().contains("removes their")
}

test "a successor has to have limits of their own, for that discipline" {
  his_limits = each<Discipline?>(none, :stowage)
  expect handing_over(:brakes, true, :brakes, his_limits).broken().contains("removes their")
}

// ## Limits that are set aside

// A change to a dimension that's settled at 420, and has limits of 410 to 415 set aside for a
// brakes specialist. She now has `her_role`, and `change` is given her id.
fn with_aside(
  author: Author,
  her_role: Role,
  change: fn(edit Dimension, Str) -> Event,
  is_archived: Bool = false,
) -> Trial {
  var saved = agreed(420, 420), trial = trial_by(author, saved)
  her_id = trial.given_account(her_role)
  saved.set_aside[her_id] = her_limits()
  trial.given("1", Dimension { ..saved, is_archived })
  event = change(edit saved, her_id)
  trial.save("1", saved, event)
  trial
}

fn her_limits() -> Limits { limits(:brakes, 410, 415) }

fn bring_back(edit saved: Dimension, id: Str, take back: Limits = her_limits()) -> Comeback {
  saved.set_limits(id, back)
  Comeback {
    limits: Map.of_pairs([(Text(id), back)]),
    reopened: between(420, 420),
    by_restoring: false,
  }
}

test "only a lead brings limits back, as they were, and once their holder has returned" {
  expect with_aside(lead, :brakes, (it, id) => :brought_back(bring_back(edit it, id))).broken()
    == ""
  (author, her_role, back) = each(
    (bea, Role.brakes, her_limits()),
    (lead, Role.stowage, her_limits()),
    (lead, Role.brakes, limits(:brakes, 410, 419)),
  )
  expect with_aside(
    author,
    her_role,
    (it, id) => :brought_back(bring_back(edit it, id, back: back)),
  )
    .broken()
    .contains("sets their")
}

test "limits that are set aside can't be dropped, changed or made up" {
  expect with_aside(lead, :observer, (it, id) => {
    match each(1, 2, 3) {
      1 => it.set_aside.clear()
      2 => it.set_aside[id] = limits(:brakes, 0, 900)
      else => it.set_aside["mal"] = her_limits()
    }

    :added
  })
    .broken()
    .contains("are set aside")
}

test "restoring a dimension can't leave aside the limits of someone who has returned" {
  expect with_aside(lead, :observer, (_, _) => :restored, is_archived: true).broken() == ""
  expect with_aside(lead, :brakes, (_, _) => :restored, is_archived: true)
    .broken()
    .contains("are set aside")
}

test "limits don't come back to a dimension that stays archived" {
  expect with_aside(lead, :brakes, (it, id) => {
    it.is_archived = true
    :brought_back(bring_back(edit it, id))
  }, is_archived: true)
    .broken()
    .contains("an archived")
}

test "an entry can't be wrong about the limits that came back, or what they did" {
  expect with_aside(lead, :brakes, (it, id) => {
    var told = bring_back(edit it, id)
    match each(1, 2, 3, 4, 5) {
      1 => told.reopened = none
      2 => told.by_restoring = true
      3 => told.limits[id] = limits(:brakes, 410, 419)
      4 => told.limits["sam"] = limits(:structures, 400, 450)
      else => it.details.asked = [:brakes]
    }

    :brought_back(told)
  }).broken() == untrue
}

fn agreed(low: Value, high: Value) -> Dimension {
  var sample = axle()
  _ = sample.agree(between(low, high))
  sample
}

fn reopened(low: Value, high: Value) -> Dimension {
  var sample = agreed(low, high)
  sample.reopen()
  sample
}

test "a range is agreed only inside everyone's limits" {
  start = each(axle(), reopened(405, 431))
  expect trial_by(lead, start).broken_by(it => it.step("1", between(410, 430))) == ""
  expect broken(lead, start, it => { _ = it.agree(each(between(409, 430), between(405, 431))) })
    .contains("inside everyone's")
}

test "a range is agreed only once each discipline is heard" {
  expect broken(lead, blank(), it => { _ = it.agree(between(1, 2)) }).contains("is heard")
  var two_heard = axle()
  two_heard.remove_limits(each("sam", "bea", "tom"))
  expect broken(lead, two_heard, it => { _ = it.agree(between(420, 420)) }).contains("is heard")
}

test "each step is narrower, unless it's reopened" {
  not_narrower = each(between(415, 425), between(414, 420), between(410, 430))
  expect trial_by(lead, agreed(415, 425)).broken_by(it => it.step("1", between(415, 424))) == ""
  expect broken(lead, agreed(415, 425), it => { _ = it.agree(not_narrower) }).contains("narrower")
  expect broken(lead, agreed(415, 425), it => { it.agreement = none }).contains("narrower")
  expect trial_by(lead, reopened(415, 425)).broken_by(it => it.step("1", not_narrower)) == ""
}

test "a specialist can't agree a range, end a reopening, or reopen one that they can accept" {
  expect broken(sam, axle(), it => { _ = it.agree(between(420, 420)) })
    .contains("only a lead agrees")
  expect broken(sam, reopened(415, 425), it => { it = agreed(415, 425) }).contains("only a lead")
  expect broken(sam, agreed(415, 425), it => it.reopen()).contains("only a lead agrees")
}

test "limits that exclude an agreed value reopen it" {
  tighter = limits(:structures, 416, 450)
  event: Event = :stated(sam_states(416, 450, reopening: between(415, 425)))
  expect broken(sam, agreed(415, 425), it => it.set_limits("sam", tighter), event: event) == ""
  expect broken(sam, agreed(415, 425), it => { it.limits["sam"] = tighter }).contains("reopen it")
}

test "a specialist who reopens a range can't agree another as they do so" {
  expect broken(sam, agreed(415, 425), it => {
    it.set_limits("sam", limits(:structures, 416, 450))
    _ = it.agree(between(416, 425))
  }).contains("only a lead agrees")
}

// Another rule always stops such a change first, so this calls the rule itself.
test "nothing stays agreed that someone can't accept" {
  expect Change { before: axle(), after: agreed(410, 430), author: lead }.stays_sound()
  expect not Change { before: axle(), after: agreed(410, 431), author: lead }.stays_sound()
}

// ## Rewording

test "a rewording is counted and reopens the agreed range, and no other edit is counted" {
  expect broken(lead, agreed(415, 425), it => match each(1, 2, 3, 4) {
    1 => it.details.description = "Across the flats."
    2 => it = Dimension { ..it, details: details_of("Strut"), wording: 1 }
    3 => it = Dimension { ..reopened(415, 425), details: details_of("Strut") }
    else => it.wording += 1
  }).contains("through a rewording")
}

test "limits from before a rewording aren't heard, and only their holder confirms them" {
  var start = axle()
  rename(edit start, "Strut")
  expect trial_by(lead, start).broken_by(it => it.step("1", between(420, 420))).contains("is heard")

  confirmed = Limits { ..limits(:structures, 400, 450), wording: 1 }
  expect broken(each(lead, bea), start, it => it.set_limits("sam", confirmed))
    .contains("sets their")
  expect broken(sam, start, it => it.set_limits("sam", Limits { ..confirmed, wording: 2 }))
    .contains("sets their")

  confirms = each(true, false)
  event: Event = :stated(Statement { ..sam_states(400, 450), confirms })
  expect broken(sam, start, it => it.set_limits("sam", confirmed), event: event)
    == if confirms { "" } else { untrue }
}

// ## The history

test "every change is in the history, once" {
  unrecorded = Private(team_id, agreed(410, 430))
  expect trial_by(lead, axle())
    .broken_by(it => it.after.dimensions.put("1", unrecorded))
    .contains("in the history")
  expect trial_by(lead, axle())
    .broken_by(it => {
      it.save("1", agreed(410, 430), :agreed(1, between(410, 430)))
      it.record("1", :agreed(1, between(410, 430)))
    })
    .contains("in the history")
}

test "the history is only added to, in one's own name" {
  expect trial_by(sam, axle()).broken_by(it => it.after.history.put(("1", "1"), entry_by("sam")))
    == ""
  expect trial_by(sam, axle())
    .broken_by(it => match each(1, 2, 3, 4) {
      1 => it.after.history.put(("1", "1"), entry_by("bea"))
      2 => it.after.history.put(("1", "0"), entry_by("sam"))
      3 => it.after.history.put(("1", "1"), entry_by("sam", at: Moment.epoch() + 1s))
      else => it.after.history.remove(("1", "0"))
    })
    .contains("only added to")
}

const untrue = "an entry says just what was done"

test "an entry can't give the wrong step or range" {
  wrong = each<Event>(
    :agreed(1, between(416, 420)),
    :agreed(3, between(416, 420)),
    :agreed(2, between(416, 421)),
    :commented("Nothing happened."),
    :added,
  )
  expect broken(lead, agreed(415, 425), it => { _ = it.agree(between(416, 420)) }, event: wrong)
    == untrue
}

test "steps are counted one by one, even if the entry and the agreement say otherwise" {
  skipping = Agreement { range: between(416, 420), step: 3 }
  event: Event = :agreed(3, skipping.range)
  expect broken(lead, agreed(415, 425), it => { it.agreement = skipping }, event: event) == untrue
}

test "an entry can't be wrong about new limits, the earlier ones, or what they reopened" {
  right = sam_states(416, 450, reopening: between(415, 425))
  wrong = each(
    Statement { ..right, discipline: :brakes },
    Statement { ..right, position: position(417, 450) },
    Statement { ..right, position: position(416, 450, "Another reason") },
    Statement { ..right, earlier: none },
    Statement { ..right, earlier: between(416, 450) },
    Statement { ..right, moved_from: :brakes },
    Statement { ..right, moved_from: :structures },
    Statement { ..right, confirms: true },
    Statement { ..right, reopened: none },
    Statement { ..right, reopened: between(416, 425) },
  )
  tighter = limits(:structures, 416, 450)
  expect broken(sam, agreed(415, 425), it => it.set_limits("sam", tighter), event: :stated(wrong))
    == untrue
}

test "an entry has to say which discipline limits have moved from" {
  moved_sam = Author { id: "sam", role: :brakes }
  moved_from = each<Discipline?>(:structures, :brakes, :stowage, none)
  event: Event = :stated(Statement { ..sam_states(400, 450), discipline: :brakes, moved_from })
  expect broken(
    moved_sam,
    axle(),
    it => it.set_limits("sam", limits(:brakes, 400, 450)),
    event: event,
  ) == if moved_from is some(:structures) { "" } else { untrue }
}

test "an entry can't blame limits for a reopening that they didn't cause" {
  event: Event = :stated(sam_states(0, 900, reopening: between(415, 425)))
  start = each(axle(), agreed(415, 425), reopened(415, 425))
  wider = limits(:structures, 0, 900)
  expect broken(sam, start, it => it.set_limits("sam", wider), event: event) == untrue
}

test "an entry can't be wrong about whose limits were removed, or what they were" {
  wrong = each<Event>(:withdrew(between(400, 451)), :replaced("Sam", between(400, 450)))
  expect broken(sam, axle(), it => it.remove_limits("sam"), event: wrong) == untrue

  misquoted = each(("Bea", between(410, 501)), ("Tom", between(380, 430)))
  var without_bea = axle()
  without_bea.set_limits_aside("bea")
  entry = Entry {
    author_id: "ben",
    at: Moment.epoch(),
    event: :replaced(misquoted.0, misquoted.1),
    leaver_id: misquoted.0.lower_ascii(),
  }

  expect not rules.describes(entry, axle(), without_bea)
}

test "an edit's entry has to keep the details that it replaced" {
  wrong = each<Event>(
    :edited(details_of("Strut")),
    renaming("Rim", "Strut"),
    renaming("Strut", "Strut"),
    :reworded(Details { ..details_of("Axle"), asked: [:brakes] }, details_of("Strut"), none),
  )
  expect broken(lead, axle(), it => rename(edit it, "Strut"), event: wrong) == untrue

  misquoting: Event =
    :revised(Details { ..details_of("Axle"), asked: [:brakes] }, details_of("AXLE"))
  expect broken(lead, axle(), it => rename(edit it, "AXLE"), event: misquoting) == untrue
}

test "an edit can't just reorder or repeat the disciplines, alone or beside a real change" {
  (asked, is_same) = each<(Asked, Bool)>(
    ([:stowage, :brakes], true),
    ([:brakes, :stowage, :brakes], true),
    ([:stowage], false),
    ([:stowage, :brakes, :structures], false),
  )
  earlier = Details { ..details_of("Axle"), asked: [:brakes, :stowage] }
  details = Details { name: each("Axle", "AXLE"), description: "", asked }
  start = Dimension { ..axle(), details: earlier }
  expect broken(lead, start, it => { it.details = details }, event: :revised(earlier, details))
    == if is_same { "the order of the disciplines isn't a change" } else { "" }
}

test "an entry has to say that an edit was a rewording, and what that reopened" {
  (axle_details, strut) = (details_of("Axle"), details_of("Strut"))
  (event, expected) = each<(Event, Text)>(
    (:reworded(axle_details, strut, between(415, 425)), ""),
    (:reworded(axle_details, strut, none), untrue),
    (:revised(axle_details, strut), untrue),
  )
  expect broken(lead, agreed(415, 425), it => rename(edit it, "Strut"), event: event) == expected
  expect broken(lead, axle(), it => rename(edit it, "AXLE"), event: renaming("Axle", "AXLE"))
    == untrue
}

test "an entry can't leave out part of a change" {
  expect broken(lead, agreed(415, 425), it => it.reopen(), event: :reopened("Why not?")) == ""
  event = each<Event>(:reopened("Why not?"), renaming("Axle", "Strut"))
  expect broken(lead, agreed(415, 425), it => {
    it.reopen()
    rename(edit it, "Strut")
  }, event: event) == untrue
}

test "an entry can't tell of something that didn't happen" {
  invented = each<Event>(
    :added,
    :archived,
    :restored,
    renaming("Axle", "Axle"),
    :reopened("Again"),
    :agreed(2, between(420, 420)),
  )
  expect trial_by(lead, reopened(415, 425)).broken_by(it => it.record("1", invented)) == untrue
  expect trial_by(lead, axle()).broken_by(it => it.record("2", :added)) == untrue
  expect trial_by(lead, axle()).broken_by(it => it.save("2", blank(name: "Strut"), :restored))
    == untrue
}

fn comment(edit trial: Trial) { trial.record("1", :commented("Why?")) }

test "only a specialist or a lead comments, and not on an archived dimension" {
  expect trial_by(each(sam, lead), axle()).broken_by(comment) == ""
  expect trial_by(Author { id: "oli", role: each(:waiting, :observer) }, axle())
    .broken_by(comment)
    .contains("comments")
  expect trial_by(lead, Dimension { ..axle(), is_archived: true })
    .broken_by(comment)
    .contains("comments")
}
