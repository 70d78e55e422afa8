// Why a step is refused, in the words that the lead reads.
import ../share/disciplines { Discipline }
import ../share/ranges { Range, quantity }
import ./account
import ./dimension { Dimension, Obstacle }
import ./objections { Objection }
import ./stack_up { Miss }
import ./state { State }

// For a step that the dimension itself refuses.
pub fn explain(db: State, saved: Dimension, range: Range, obstacle: Obstacle) -> Text {
  match obstacle {
    :unheard(discipline) => waiting_for(discipline, saved)
    :outside(specialist_id, limits) => {
      whose = who(db, specialist_id, limits.discipline)
      accepted = limits.position.range.in_words(saved.unit)
      "{range.in_words(saved.unit)} isn't inside everyone's limits. {whose} now accepts only {accepted}."
    }
    :not_narrower(agreed) if agreed.is_single() =>
      "This is already settled at {agreed.in_words(saved.unit)}."
    :not_narrower(agreed) =>
      "A step has to be narrower than the agreed {agreed.in_words(saved.unit)}, and inside it."
  }
}

// For a step on a part, which its stack-up `whole` refuses.
pub fn explain_objection(db: State, whole: Dimension, objection: Objection) -> Text {
  match objection {
    :unheard(discipline) => waiting_for(discipline, whole, place: " on {whole.title()}")
    :wholly_outside(miss) =>
      "{whole.title()} would be at least {miss_in_words(db, miss, whole.unit)}."
    :partly_outside(miss) => "{whole.title()} could be up to {miss_in_words(db, miss, whole.unit)}."
  }
}

fn waiting_for(discipline: Discipline, saved: Dimension, place: Str = "") -> Text {
  has_limits = saved.limits.any((_, it) => it.discipline == discipline)
  needed = if has_limits { "confirm its limits" } else { "state limits" }
  "{discipline.title} has to {needed}{place} before a range can be agreed."
}

fn miss_in_words(db: State, miss: Miss, unit: Str) -> Text {
  "{quantity(miss.amount, unit)} beyond the limits of {who(db, miss.specialist_id, miss.discipline)}"
}

fn who(db: State, specialist_id: Str, discipline: Discipline) -> Text {
  "{account.name_of(db, specialist_id)} ({discipline.title})"
}
