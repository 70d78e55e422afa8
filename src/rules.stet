// What each rule in `State.rules` asks of a dimension, as it was `before` and `after` a change.
// None of this calls the code that makes the changes, so a mistake there can't hide here.
import ../share/roles { Role }
import ./dimension { Dimension }

// Who is making a change.
pub data Author { id: Text, role: Role }

// Every other rule is about editing a dimension, so this covers adding and removing one.
pub fn starts_blank_and_stays(before: Dimension?, after: Dimension?, author: Author) -> Bool {
  saved = after else return false
  before is not none or (author.role is :lead and saved.limits.size == 0)
}

pub fn keeps_unit(before: Dimension, after: Dimension) -> Bool { after.unit == before.unit }

pub fn only_lead_manages(before: Dimension, after: Dimension, author: Author) -> Bool {
  author.role is :lead or after.details == before.details
}

pub fn only_specialist_sets_limits(before: Dimension, after: Dimension, author: Author) -> Bool {
  every id, limits in after.limits {
    before.limits.get(id) == limits
      or (id == author.id and author.role.discipline == limits.discipline)
  }
}

pub fn only_specialist_removes_limits(before: Dimension, after: Dimension, author: Author) -> Bool {
  every id, _ in before.limits {
    after.limits.has(id) or (id == author.id and author.role.discipline is not none)
  }
}
