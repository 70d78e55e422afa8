// What a dimension's history records.
import ./details { Details }
import ./disciplines { Discipline }
import ./positions { Limits, Position, Reason }
import ./ranges { Range }

pub type Comment = Text
  where not it.is_blank() and it.char_count() <= 2_000, "Write up to 2,000 characters."

// New limits. `earlier` is the range that they replaced, and `reopened` is the agreed range, if
// they excluded part of it. `moved_from` is the discipline that the earlier limits counted for, if
// that was another one. The oldest entries don't say. `confirms` says that the dimension had been
// reworded since the earlier limits were saved.
pub data Statement {
  discipline: Discipline,
  position: Position,
  earlier: Range?,
  reopened: Range?,
  moved_from: Discipline? = none,
  confirms: Bool = false,
}

// Limits that had been set aside and are in force again, by their holder's id. `reopened` is the
// agreed range, if they exclude part of it. `by_restoring` says that the same save restored the
// dimension.
pub data Comeback { limits: Map<Text, Limits>, reopened: Range?, by_restoring: Bool }

// What a change to another dimension did to this one.
pub type KnockOn =
  | reopened(stack_up_id: Text, range: Range)
  | reworded(earlier: List<Int>, part_wordings: List<Int>)

pub type Event =
  | added
  | edited(Details)  // Only old entries are of this kind. A new one is `revised` or `reworded`.
  | archived
  | restored
  | stated(Statement)
  | withdrew(Range)
  | replaced(leaver: Text, range: Range)
  | agreed(step: Int, range: Range)
  | reopened(Reason)
  | commented(Comment)
  | revised(earlier: Details, details: Details)
  | brought_back(Comeback)
  | reworded(earlier: Details, details: Details, reopened: Range?)
  | knocked_on  // Nothing happened but the entry's `knock_on`.

// The agreed range, if this reopened it as a consequence, and not by a lead's hand.
pub fn Event.range_reopened(self) -> Range? {
  match self {
    :stated(statement) => statement.reopened
    :brought_back(comeback) => comeback.reopened
    :reworded(_, _, reopened) => reopened
    else => none
  }
}

// `leaver_id` says whose limits were replaced. The oldest such entries have only the name that the
// leaver had then. `knock_on` took effect in the same save, just before the event.
pub data Entry {
  author_id: Text,
  at: Moment,
  event: Event,
  leaver_id: Text? = none,
  knock_on: KnockOn? = none,
}

pub fn Entry.reopens(self) -> Bool {
  @knock_on is some(:reopened(_, _))
    or @event is :reopened(_)
    or @event.range_reopened() is not none
}
