// Why a plan can't be carried out.
import ./calendar { Day }

pub data Trouble { day: Day, cause: Cause }

pub type Cause = two_shifts(worker: Text)
