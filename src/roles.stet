// A member's role. Each includes those before it, and everyone joins as a developer.
import json { Json }

// The rank is what server/members saves, so a role's rank can never change.
pub table Role | rank: Int {
  developer    | 0
  reviewer     | 1
  senior       | 2
  admin        | 3
}

pub Role is Json
