// A dimension as it's saved, and the ways in which it changes.
import ../share/disciplines { Discipline }
import ../share/ranges { Range }

// A form shows the message that follows each `where`.
pub type Name = Text
  where not it.is_blank() and it.char_count() <= 80, "Enter a name of up to 80 characters."

pub type Unit = Text
  where not it.is_blank() and it.char_count() <= 12, "Enter a unit of up to 12 characters."

pub type Description = Text where it.char_count() <= 500, "Keep this to 500 characters."

pub type Reason = Text
  where not it.is_blank() and it.char_count() <= 500, "Give a reason, in up to 500 characters."

// The disciplines that have to be heard before a range can be agreed.
pub type Asked = List<Discipline> where 1 <= it.size <= 3, "Choose at least one discipline."

// What the lead may reword later. The unit isn't here, since a new one would change what everyone's
// limits mean.
pub data Details { name: Name, description: Description, asked: Asked }

// What a specialist can accept, and why.
pub data Position { range: Range, reason: Reason }

pub data Limits { discipline: Discipline, position: Position, stated_at: Moment }

pub data Dimension {
  details: Details,
  unit: Unit,
  limits: Map<Text, Limits> = Map(),  // by specialist's id
}

pub fn Dimension.position_of(self, specialist_id: Str) -> Position? {
  @limits.get(specialist_id)?.position
}

// The disciplines that were asked, and have no limits here yet.
pub fn Dimension.unheard(self) -> List<Discipline> {
  Discipline.all.filter(discipline => {
    @details.asked.has(discipline) and not @limits.any((_, it) => it.discipline == discipline)
  })
}

pub fn Dimension.set_limits(edit self, specialist_id: Str, take limits: Limits) {
  @limits[specialist_id] = limits
}

pub fn Dimension.remove_limits(edit self, specialist_id: Str) {
  _ = @limits.swap_remove(specialist_id)
}
