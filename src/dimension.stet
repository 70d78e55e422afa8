// A dimension, as it's saved.
import ../share/disciplines { Discipline }

// A form shows the message that follows each `where`.
pub type Name = Text
  where not it.is_blank() and it.char_count() <= 80, "Enter a name of up to 80 characters."

pub type Unit = Text
  where not it.is_blank() and it.char_count() <= 12, "Enter a unit of up to 12 characters."

pub type Description = Text where it.char_count() <= 500, "Keep this to 500 characters."

// The disciplines that have to be heard before a range can be agreed.
pub type Asked = List<Discipline> where 1 <= it.size <= 3, "Choose at least one discipline."

// What the lead may reword later. The unit isn't here, since a new one would change what everyone's
// limits mean.
pub data Details { name: Name, description: Description, asked: Asked }

pub data Dimension { details: Details, unit: Unit }
