// A dimension as the page is sent it.
import ../share/disciplines { Discipline }
import ../share/ranges { Range }
import ../share/status { Status }
import ./access { Teammate }
import ./account
import ./dimension { Agreement, Details, Dimension, Position }
import ./state { State }

pub data NamedLimits {
  key specialist_id: Text,
  specialist: Text,
  discipline: Discipline,
  range: Range,
  reason: Text,
  stated_at: Moment,
  is_mine: Bool,
}

pub data Summary {
  key id: Text,
  details: Details,
  unit: Text,
  limits: List<NamedLimits>,  // in the order of the disciplines
  unheard: List<Discipline>,
  my_position: Position?,
  agreement: Agreement?,
  status: Status,
  is_archived: Bool,
}

pub fn summarize(db: State, viewer: Teammate, id: Str, saved: Dimension) -> Summary {
  limits = saved.limits.map((specialist_id, stated) => NamedLimits {
    specialist_id,
    specialist: account.name_of(db, specialist_id),
    discipline: stated.discipline,
    range: stated.position.range,
    reason: stated.position.reason,
    stated_at: stated.stated_at,
    is_mine: specialist_id == viewer.id,
  })

  Summary {
    id,
    details: saved.details,
    unit: saved.unit,
    limits: limits.sorted_by(it => (Int(it.discipline), it.specialist[..])),
    unheard: saved.unheard(),
    my_position: saved.position_of(viewer.id),
    agreement: saved.agreement,
    status: saved.status(),
    is_archived: saved.is_archived,
  }
}
