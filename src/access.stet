// Who may do what. Everyone who is logged in may read everything. A manager may change anything,
// and a planner may change only their own department's workers and routine jobs.
import error
import server/members { Member, Members }
import server/saved_state { Tx }
import ./job { Job }
import ./state { State }

pub const manager_role = 1

pub fn is_manager(tx: Tx) -> Bool { tx.role >= manager_role }

pub fn managers(accounts: Members) -> List<Member> {
  accounts.list().items.filter(member => member.role >= manager_role)
}

pub fn acts_for(state: State, tx: Tx, department: Str) -> Bool {
  is_manager(tx)
    or (state.planners.get(tx.user_id) is some(planner) and planner.department == department)
}

pub fn require_department(state: State, tx: Tx, department: Str) {
  if not acts_for(state, tx, department) {
    fail error.forbidden("that belongs to another department", code: "other_department")
  }
}

pub fn require_manager(tx: Tx) {
  claim succeeds == is_manager(tx)

  if not is_manager(tx) {
    fail error.forbidden("only the manager may do that", code: "manager_only")
  }
}

// For canceling or rebooking the job, or taking a worker off it.
pub fn require_charge_of(state: State, tx: Tx, job: Job) {
  require_department(state, tx, job.department)
  if job.priority is :urgent { require_manager(tx) }
}
