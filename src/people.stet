// Those who plan the work, and those who do it.
import ./calendar { Span }
import ./site { Code }

pub type Name = Text
  where 1 <= it.char_count() <= 200 and not it.is_blank(), "must have 1 to 200 characters"

// A member who requests jobs for one department.
pub data Planner { department: Code }

// Someone who can be sent offshore. Workers have no accounts, and are known by their badge.
pub data Worker { name: Name, department: Code }

// Nights on which a worker can't be aboard.
pub data Absence { nights: Span }
