// Which steps of reasoning a pasture calls for.

pub table Level | label: Str {
  gentle        | "Gentle"
  hard          | "Hard"
}
