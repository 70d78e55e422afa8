// A dimension as the page is sent it.
import ../share/details { Details }
import ../share/disciplines { Discipline }
import ../share/positions { Position }
import ../share/ranges { Amount, Range, number }
import ../share/spans { Span }
import ../share/status { Status }
import ./access { Teammate }
import ./account
import ./claim_words { are_agreed, is_read_from }
import ./dimension { Agreement, Dimension }
import ./leeway { Leeway }
import ./objections
import ./refusals
import ./stack_up { NamedPart, StackUp }
import ./state { State }

pub data NamedLimits {
  key specialist_id: Text,
  specialist: Text,
  discipline: Discipline,
  range: Range,
  reason: Text,
  stated_at: Moment,
  is_mine: Bool,
  is_confirmed: Bool,
}

// A stack-up, as one of its parts lists it.
pub data NamedStackUp {
  key id: Text,
  name: Text,
  status: Status,
  is_archived: Bool,
  leeway: Leeway,
  has_others_agreed: Bool,
  hold_up: Text?,  // why it would refuse any step at all
}

pub data Summary {
  key id: Text,
  details: Details,
  wording: Int,
  unit: Text,
  limits: List<NamedLimits>,  // in the order of the disciplines
  has_limits_aside: Bool,
  unheard: List<Discipline>,
  my_position: Position?,
  agreement: Agreement?,
  status: Status,
  is_archived: Bool,
  parts: List<NamedPart>,  // Only a stack-up has these, a formula or a span.
  formula: Text,
  span: Span?,
  agreed_span: Span?,             // the span, while every part is agreed
  stack_ups: List<NamedStackUp>,  // those that it's a part of
}

// The page works out the overlap and the conflicts from a summary, so it has to have every
// specialist's limits, once each and under their own name.
spec fn are_true_to(all: [NamedLimits], db: State, viewer_id: Str, saved: Dimension) -> Bool {
  has_everyone = every specialist_id, _ in saved.limits {
    any shown in all { shown.specialist_id == specialist_id }
  }

  is_accurate = every shown in all {
    saved.limits.get(shown.specialist_id) is some(stated)
      and shown.range == stated.position.range
      and shown.reason == stated.position.reason
      and shown.discipline == stated.discipline
      and shown.stated_at == stated.stated_at
      and shown.specialist == (db.names.row(shown.specialist_id) else "Someone")
      and shown.is_mine == (shown.specialist_id == viewer_id)
      and shown.is_confirmed == (stated.wording == saved.wording)
  }

  has_everyone and is_accurate and all.size == saved.limits.size
}

pub spec fn Summary.is_true_to(self, db: State, viewer_id: Str, saved: Dimension) -> Bool {
  are_true_to(@limits, db, viewer_id, saved)
    and @my_position == saved.limits.get(viewer_id)?.position
    and (@details, @unit, @is_archived) == (saved.details, saved.unit, saved.is_archived)
    and (@wording, @has_limits_aside) == (saved.wording, saved.set_aside.size > 0)
    and (@agreement, @unheard) == (saved.agreement, saved.unheard())
    and is_read_from(db, saved, @parts)
    and if saved.parts.is_empty() {
      @status == saved.status() and @span is none and @agreed_span is none
    } else {
      @status == StackUp { id: @id, saved, parts: @parts }.status()
        and stack_up.is_span_of(@parts, @span)
        and @agreed_span == (if are_agreed(db, saved.parts) { @span } else { none })
    }
}

pub fn summarize(db: State, viewer: Teammate, id: Str, saved: Dimension) -> Summary {
  claim result.id == id and result.is_true_to(db, viewer.id, saved)

  whole = viewer.with_parts(db, id, saved)
  prove whole.is_agreed() == every part in saved.parts { db.agreed(part.id) is not none }
  span = if saved.is_stack_up() { whole.span() } else { none }
  Summary {
    id,
    details: saved.details,
    wording: saved.wording,
    unit: saved.unit,
    limits: named_limits(db, viewer, saved),
    has_limits_aside: not saved.set_aside.is_empty(),
    unheard: saved.unheard(),
    my_position: saved.position_of(viewer.id),
    agreement: saved.agreement,
    status: if saved.is_stack_up() { whole.status() } else { saved.status() },
    is_archived: saved.is_archived,
    parts: whole.parts,
    formula: formula_of(whole.parts),
    span,
    agreed_span: if whole.is_agreed() { span } else { none },
    stack_ups: viewer.stack_ups_of(db, id).map(it => named_stack_up(db, it, id)),
  }
}

fn named_limits(db: State, viewer: Teammate, saved: Dimension) -> List<NamedLimits> {
  claim are_true_to(result, db, viewer.id, saved)

  limits = saved.limits.map((specialist_id, stated) => NamedLimits {
    specialist_id,
    specialist: account.name_of(db, specialist_id),
    discipline: stated.discipline,
    range: stated.position.range,
    reason: stated.position.reason,
    stated_at: stated.stated_at,
    is_mine: specialist_id == viewer.id,
    is_confirmed: saved.is_confirmed(stated),
  })

  limits.sorted_by(it => (Int(it.discipline), it.specialist[..]))
}

fn named_stack_up(db: State, whole: StackUp, part_id: Str) -> NamedStackUp {
  NamedStackUp {
    id: whole.id,
    name: whole.saved.title(),
    status: whole.status(),
    is_archived: whole.saved.is_archived,
    leeway: leeway.left_by(whole, part_id),
    has_others_agreed: whole.has_agreed_all_but(part_id),
    hold_up: objections.standing(whole).map(it => refusals.explain_objection(db, whole.saved, it)),
  }
}

// As in "1 × Bay depth - 0.5 × Tire diameter".
fn formula_of(parts: [NamedPart]) -> Text {
  var text = ""
  for i, part in parts {
    if i > 0 {
      text.add(if part.factor < 0 { " - " } else { " + " })
    }

    factor: Amount = if i > 0 { part.factor.abs() } else { part.factor }
    text.add("{number(factor)} × {part.name}")
  }

  text
}
