// What a lead says about a dimension.
import ./disciplines { Discipline }

// A form shows the message that follows each `where`.
pub type Name = Text
  where not it.is_blank() and it.char_count() <= 80, "Enter a name of up to 80 characters."

pub type Description = Text where it.char_count() <= 500, "Keep this to 500 characters."

// The disciplines that have to be heard before a range can be agreed.
pub type Asked = List<Discipline> where 1 <= it.size <= 3, "Choose at least one discipline."

// What the lead may edit later. The unit isn't here, since a new one would change what everyone's
// limits mean.
pub data Details { name: Name, description: Description, asked: Asked }

// Whether this is just what was typed, but with `earlier`'s order if it asks the same disciplines.
pub spec fn Details.is_edit_of(self, earlier: Details, typed: Details) -> Bool {
  asks_the_same = every it: Discipline { earlier.asked.has(it) == typed.asked.has(it) }
  (@name, @description) == (typed.name, typed.description)
    and @asked == (if asks_the_same { earlier.asked } else { typed.asked })
}

// A form lists the disciplines in the order that they were ticked, which isn't a change.
pub fn Details.edited_to(self, take typed: Details) -> Details {
  claim result.is_edit_of(self, old typed)

  asks_the_same = Discipline.all.all(it => @asked.has(it) == typed.asked.has(it))
  if asks_the_same { Details { ..typed, asked: @asked } } else { typed }
}
