// Where a dimension stands, in the order that they need the team's attention.
pub table Status | title: Str           | tone: Literal {
  reopened       | "Reopened"           | "warning"
  conflict       | "In conflict"        | "danger"
  waiting        | "Waiting for limits" | "quiet"
  ready          | "Ready to narrow"    | "primary"
  narrowing      | "Narrowing"          | "primary"
  settled        | "Settled"            | "success"
}
