// What only helps the prover. A claim or a step that names this module promises a user nothing: it
// tells the proof of `State.rules`, or of another claim, what that can't find by itself.
import server/members { Members }
import ../share/event { KnockOn }
import ../share/ranges { Range }
import ../share/spans { Span, least, most }
import ./claim_words {
  all_allow, are_agreed, breaks, breaks_no_more, exceed, has_come_back, has_come_back_reopened,
  has_one_more_entry, has_part, has_plain_parts, has_true_causes, highest, is_saved, is_untouched,
  is_up_to_date, keeps_up, lowest, overlooks_nobody, overrules, reopens_parts,
}
import ./dimension { Dimension, Part }
import ./leeway { fits }
import ./objections { after_step, allows_step }
import ./rules
import ./stack_up { NamedPart, StackUp, has_span, is_span_of }
import ./state { State }

// What the rules need to know of a mutation that may save the dimension under `id` with knock-ons.
pub spec fn keeps_rules(db: State, before: State, author_id: Str, at: Moment, id: Text) -> Bool {
  (identical(db, before) or has_one_more_entry(db, before, id))
    and is_well_recorded(db, before, author_id, at)
    and has_true_causes(before, db)
    and reopens_enough(before, db)
    and every other_id: Text { keeps_up(before, db, other_id) }
}

// The same for one that may bring limits back on any dimension.
pub spec fn keeps_rules_everywhere(db: State, before: State, author_id: Str, at: Moment) -> Bool {
  is_well_recorded(db, before, author_id, at)
    and has_true_causes(before, db)
    and reopens_enough(before, db)
    and every id: Text {
      rules.newly_taken_name(before.saved(id), db.saved(id)) is none
    }
}

// ## New entries

// Whether each new entry is true, has this author and time, and isn't a comment.
pub spec fn is_well_recorded(db: State, before: State, author_id: Str, at: Moment) -> Bool {
  has_true_new_entries(db, before)
    and has_signed_new_entries(db, before, author_id, at)
    and has_no_new_comments(db, before)
}

pub spec fn has_true_new_entries(db: State, before: State) -> Bool {
  every key: (Text, Text) {
    identical(db.history.row(key), before.history.row(key))
      or (db.entry(key.0, key.1) is some(added)
        and rules.describes(added, before.saved(key.0), db.saved(key.0)))
  }
}

pub spec fn has_signed_new_entries(db: State, before: State, author_id: Str, at: Moment) -> Bool {
  every key: (Text, Text) {
    identical(db.history.row(key), before.history.row(key))
      or (before.history.row(key) is none
        and db.entry(key.0, key.1) is some(added)
        and added.author_id == author_id
        and added.at == at)
  }
}

spec fn has_no_new_comments(db: State, before: State) -> Bool {
  every key: (Text, Text) {
    identical(db.history.row(key), before.history.row(key))
      or db.entry(key.0, key.1)?.event is not some(:commented(_))
  }
}

// Whether every new entry is under `id`, and has this knock-on.
pub spec fn records_only(db: State, before: State, id: Text, knock_on: KnockOn?) -> Bool {
  every key: (Text, Text) {
    identical(db.history.row(key), before.history.row(key))
      or (key.0 == id and db.entry(key.0, key.1)?.knock_on == knock_on)
  }
}

// ## Reopening

spec fn agrees_nothing_new(before: State, after: State) -> Bool {
  every id: Text {
    after.agreed(id) is none or after.agreed(id) == before.agreed(id)
  }
}

// This is true of every change but a step.
pub spec fn reopens_enough(before: State, after: State) -> Bool {
  agrees_nothing_new(before, after) and every id: Text { reopens_parts(before, after, id) }
}

pub proof fn reopening_is_enough(before: State, after: State) {
  claim if reopens_enough(before, after) { breaks_no_more(before, after) }
}

// ## Knock-ons

// Whether a dimension keeps its details, and starts over just if it takes in a part's rewording.
pub spec fn only_takes_in(was: Dimension?, now: Dimension?) -> Bool {
  start = was else return true
  end = now else return true
  identical(end.details, start.details)
    and if end.part_wordings == start.part_wordings {
      end.wording == start.wording
    } else {
      end.wording == start.wording + 1 and end.agreement?.is_reopened != false
    }
}

pub spec fn suits(saved: Dimension, knock_on: KnockOn?) -> Bool {
  match knock_on {
    none => true
    some(:reopened(_, range)) => saved.standing_range() == range
    some(:reworded(earlier, taken)) => earlier == saved.part_wordings and taken != earlier
  }
}

pub spec fn has_taken(db: State, before: State, id: Text, knock_on: KnockOn?) -> Bool {
  if knock_on is none { return is_untouched(db, before, id) }
  before.saved(id) is some(was)
    and db.saved(id) is not none
    and identical(db.saved(id), rules.knocked_on(was, knock_on))
    and has_one_more_entry(db, before, id)
}

pub spec fn takes_in(db: State, id: Text, rewording: KnockOn, part_id: Text, wording: Int) -> Bool {
  db.saved(id) is some(whole)
    and has_plain_parts(db, whole)
    and suits(whole, rewording)
    and rewording is :reworded(_, taken)
    and taken.size == whole.parts.size
    and every i, part in whole.parts {
      taken[i] == if part.id == part_id { wording } else { db.saved(part.id)?.wording }
    }
}

pub proof fn rewordings_catch_up(
  db: State,
  before: State,
  part_id: Text,
  wording: Int,
  due: Map<Text, KnockOn>,
) {
  require every id, rewording in due {
    has_part(before.saved(id), part_id) and takes_in(before, id, rewording, part_id, wording)
  }

  require db.saved(part_id)?.wording == wording and not due.has(part_id)
  require every id: Text { id == part_id or has_taken(db, before, id, due.get(id)) }
  claim every id, _ in due { is_up_to_date(db, id) }
}

// ## Limits that come back

// Whether limits that are due back on the stack-up under `id` exclude an agreed sum of this part's.
pub spec fn would_reopen(db: State, accounts: Members, id: Text, part_id: Text) -> Bool {
  db.active(id) is some(whole)
    and has_part(whole, part_id)
    and any holder_id, it in whole.set_aside {
      not rules.has_left(accounts, holder_id, it.discipline)
        and exceed(db, whole.parts, it.position.range)
    }
}

pub spec fn is_due(db: State, accounts: Members, part_id: Text, reopening: KnockOn) -> Bool {
  reopening is :reopened(cause, range)
    and db.active(part_id) is not none
    and db.agreed(part_id) == range
    and would_reopen(db, accounts, cause, part_id)
}

// `reopening` is what a stack-up was due to do to it.
pub spec fn is_dealt_with(
  db: State,
  before: State,
  id: Text,
  accounts: Members,
  reopening: KnockOn?,
) -> Bool {
  if reopening is none {
    is_untouched(db, before, id) or has_come_back(db, before, id, accounts)
  } else {
    has_come_back_reopened(db, before, id, accounts)
  }
}

// Whether the first `done` of `ids` have been dealt with, and the rest are untouched.
pub spec fn has_brought_back(
  db: State,
  before: State,
  accounts: Members,
  reopenings: Map<Text, KnockOn>,
  ids: [Text],
  done: Int,
) -> Bool {
  has_done_no_more = every id: Text {
    is_untouched(db, before, id) or is_dealt_with(db, before, id, accounts, reopenings.get(id))
  }

  is_in_step = every i, id in ids {
    if i < done {
      is_dealt_with(db, before, id, accounts, reopenings.get(id))
        and if db.active(id) is some(it) { rules.sets_aside_only_leavers(it, accounts) }
    } else {
      is_untouched(db, before, id)
    }
  }

  has_done_no_more and is_in_step and gives_as_causes(db, before, reopenings)
}

spec fn gives_as_causes(db: State, before: State, reopenings: Map<Text, KnockOn>) -> Bool {
  every key: (Text, Text) {
    identical(db.history.row(key), before.history.row(key))
      or db.entry(key.0, key.1)?.knock_on == reopenings.get(key.0)
  }
}

pub proof fn reopenings_were_right(
  db: State,
  before: State,
  accounts: Members,
  reopenings: Map<Text, KnockOn>,
) {
  require every part_id, reopening in reopenings { is_due(before, accounts, part_id, reopening) }
  require every id: Text {
    every part_id: Text {
      if would_reopen(before, accounts, id, part_id) { reopenings.has(part_id) }
    }
  }

  require every id: Text { is_dealt_with(db, before, id, accounts, reopenings.get(id)) }
  require overlooks_nobody(db, accounts) and gives_as_causes(db, before, reopenings)
  claim every part_id, reopening in reopenings {
    reopening is :reopened(cause, _) and overrules(before, db, cause, part_id)
  }

  claim has_true_causes(before, db)
  claim agrees_nothing_new(before, db)
  claim every id: Text { reopens_parts(before, db, id) }
}

// ## Steps on a part

pub proof fn step_is_safe(before: State, after: State, part_id: Text, range: Range) {
  require all_allow(before, part_id, range)
  require after.agreed(part_id) == range and after.saved(part_id)?.parts.size == 0
  require every id: Text {
    id == part_id or identical(after.saved(id), before.saved(id))
  }

  claim breaks_no_more(before, after)

  prove every whole: StackUp {
    if is_saved(before, whole) and allows_step(whole, part_id, range) {
      not breaks(after, whole.saved)
    }
  } by {
    is_judged_as_saved(after, whole.saved, after_step(whole.parts, part_id, range))
  }
}

pub proof fn is_judged_as_saved(db: State, whole: Dimension, parts: [NamedPart]) {
  require parts.size == whole.parts.size
  require every i, part in whole.parts {
    parts[i].factor == part.factor
      and parts[i].is_agreed == (db.agreed(part.id) is not none)
      and (not parts[i].is_agreed or parts[i].range == db.agreed(part.id))
  }

  claim breaks(db, whole)
    == (whole.is_stack_up() and not whole.is_archived and stack_up.is_exceeded(whole, parts))

  if are_agreed(db, whole.parts) { adds_up_alike(db, whole.parts, parts) }
}

proof fn adds_up_alike(db: State, saved: [Part], parts: [NamedPart]) {
  require parts.size == saved.size
  require every i, part in saved {
    parts[i].factor == part.factor and parts[i].range == db.agreed(part.id)
  }

  claim stack_up.lowest(parts) == lowest(db, saved)
    and stack_up.highest(parts) == highest(db, saved)

  if parts.size > 0 {
    adds_up_alike(db, saved[..saved.size - 1], parts[..parts.size - 1])
  }
}

// ## What a stack-up leaves a part

pub proof fn is_judged_by_its_ends(whole: StackUp, part: NamedPart, others: Span, step: Range) {
  require whole.saved.has_heard_all() and not whole.saved.is_archived
  require whole.parts.has(part) and whole.parts.count(it => it.id == part.id) == 1
  require is_span_of(whole.parts.filter(it => it.id != part.id), others)
  claim allows_step(whole, part.id, step) == fits(
    whole.saved,
    others,
    least(part.factor, step),
    most(part.factor, step),
    whole.has_agreed_all_but(part.id),
  )

  spec after = after_step(whole.parts, part.id, step)
  step_adds_to_others(whole.parts, part, step)
  prove has_span(after)
  prove after.all(it => it.is_agreed) == whole.has_agreed_all_but(part.id)

  // The span is the other parts' plus the step's, at each end.
  prove stack_up.lowest(after) == others.low.units + least(part.factor, step)
  prove stack_up.highest(after) == others.high.units + most(part.factor, step)
  prove stack_up.lowest(after) <= stack_up.highest(after)
}

proof fn step_adds_to_others(parts: [NamedPart], part: NamedPart, step: Range) {
  require every it in parts { it.id != part.id or it.factor == part.factor }

  spec after = after_step(parts, part.id, step)
  spec others = parts.filter(it => it.id != part.id)
  spec times = parts.count(it => it.id == part.id)
  claim stack_up.lowest(after) == stack_up.lowest(others) + times * least(part.factor, step)
  claim stack_up.highest(after) == stack_up.highest(others) + times * most(part.factor, step)

  if parts.size > 0 { step_adds_to_others(parts[..parts.size - 1], part, step) }
}
