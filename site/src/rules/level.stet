// Which steps of reasoning a pasture calls for.
import json { Json }

pub table Level | label: Str {
  gentle        | "Gentle"
  hard          | "Hard"
}

Level is Json
