// What a dimension's history records.
import ../share/disciplines { Discipline }
import ../share/ranges { Range }
import ./dimension { Details, Limits, Position, Reason }

pub type Comment = Text
  where not it.is_blank() and it.char_count() <= 2_000, "Write up to 2,000 characters."

// New limits. `earlier` is the range that they replaced, and `reopened` is the agreed range, if
// they excluded part of it. `moved_from` is the discipline that the earlier limits counted for, if
// that was another one. The oldest entries don't say. `confirms` says that the dimension had been
// reworded since the earlier limits were saved.
pub data Statement {
  discipline: Discipline,
  position: Position,
  earlier: Range?,
  reopened: Range?,
  moved_from: Discipline? = none,
  confirms: Bool = false,
}

// Limits that had been set aside and are in force again, by their holder's id. `reopened` is the
// agreed range, if they exclude part of it. `by_restoring` says that the same save restored the
// dimension.
pub data Comeback { limits: Map<Text, Limits>, reopened: Range?, by_restoring: Bool }

pub type Event =
  | added
  | edited(Details)  // Only old entries are of this kind. A new one is `revised` or `reworded`.
  | archived
  | restored
  | stated(Statement)
  | withdrew(Range)
  | replaced(leaver: Text, range: Range)
  | agreed(step: Int, range: Range)
  | reopened(Reason)
  | commented(Comment)
  | revised(earlier: Details, details: Details)
  | brought_back(Comeback)
  | reworded(earlier: Details, details: Details, reopened: Range?)

// `leaver_id` says whose limits were replaced. The oldest such entries have only the name that the
// leaver had then.
pub data Entry { author_id: Text, at: Moment, event: Event, leaver_id: Text? = none }

pub fn Event.reopens(self) -> Bool {
  match self {
    :reopened(_) => true
    :stated(statement) => statement.reopened is not none
    :brought_back(comeback) => comeback.reopened is not none
    :reworded(_, _, reopened) => reopened is not none
    else => false
  }
}
