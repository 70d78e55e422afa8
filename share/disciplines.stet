// The fields that specialists speak for.
pub table Discipline | title: Str {
  structures         | "Structures"
  brakes             | "Brakes"
  stowage            | "Stowage"
}
