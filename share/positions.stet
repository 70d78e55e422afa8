// What a specialist says about a dimension.
import ./disciplines { Discipline }
import ./ranges { Range }

pub type Reason = Text
  where not it.is_blank() and it.char_count() <= 500, "Give a reason, in up to 500 characters."

// What a specialist can accept, and why.
pub data Position { range: Range, reason: Reason }

// `wording` is what the dimension's was when they were saved.
pub data Limits { discipline: Discipline, position: Position, stated_at: Moment, wording: Int = 0 }
