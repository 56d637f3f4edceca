// Those who plan the work, and those who do it.
import ./calendar { Day, Span }
import ./site { Code }

pub type Name = Text
  where 1 <= it.char_count() <= 200 and not it.is_blank(), "must have 1 to 200 characters"

// A member who requests jobs for one department.
pub data Planner { department: Code }

// Someone who can be sent offshore. Workers have no accounts, and are known by their badge.
pub data Worker { name: Name, department: Code, former_names: List<FormerName> = [] }

// A name that was changed on the day `until`. A worker's are in order, earliest first.
pub data FormerName { name: Name, until: Day }

pub fn Worker.name_on(self, night: Day) -> Name {
  @former_names.first_where(former => night < former.until)?.name else @name
}

// The lists of past nights keep the name that they had.
pub fn Worker.rename(edit self, take name: Name, today: Day) {
  if name != @name and not @former_names.any(former => former.until >= today) {
    @former_names.push(FormerName { name: @name, until: today })
  }

  @name = name
}

// Nights on which a worker can't be aboard.
pub data Absence { nights: Span }
