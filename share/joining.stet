// Whether people can create their own accounts. They then wait for a lead to give them a role.
pub const anyone_may_join = true
