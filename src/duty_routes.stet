// The routes by which a manager says which duties there are, and who holds them.
import error
import json { Json }
import server/http { Request, Response, SignedIn, Staff }
import server/verbs { Verbs }
import ./calendar
import ./duty { Duty }
import ./schedule
import ./site { Code }
import ./state { database }
import ./trouble { Trouble }

pub fn add_routes(edit router: http.Router<Text>) {
  router.read("GET /duties", list_duties)
  router.write("PUT /duties/:name", put_duty)
  router.write("DELETE /duties/:name", remove_duty)
}

data DutyView is Json { name: Text, holders: List<Text> }
data DutiesView is Json { duties: List<DutyView> }

fn list_duties(_: SignedIn<Text>, request: Request) -> DutiesView {
  database.read(request, state => DutiesView {
    duties: state.duties.all()
      .map(row => DutyView { name: row.key(), holders: row.value().holders }),
  })
}

type Holders = List<Code> where 1 <= it.size <= 200, "must have 1 to 200 workers"

data NewDuty is Json { holders: Holders }

fn put_duty(manager: Staff<Text>, request: Request, name: Code, new: NewDuty) -> Response {
  database.write(request, manager, (state, tx) => {
    holders = Set.of(new.holders.map<Text>(badge => badge)).keys()
    for badge in holders { state.require_worker(badge) }
    duty = Duty { holders }

    // Replanning looks at the nights and the flights to come, but not at this minute.
    today = calendar.day_of(tx.now)
    aboard = state.aboard_on(today, tx.now)
    if not aboard.is_empty() and not duty.is_filled_by(aboard) {
      fail Trouble { day: today, cause: :duty_unfilled(name) }.error()
    }

    state.duties.put(name, duty)
    schedule.replan_all(edit state, tx.now)
    http.json_of(200, DutyView { name, holders })
  })
}

fn remove_duty(manager: Staff<Text>, request: Request, name: Code) -> Response {
  database.write(request, manager, (state, tx) => {
    if not state.duties.has(name) { fail error.not_found() }
    state.duties.remove(name)
    schedule.replan_all(edit state, tx.now)
    http.empty(204)
  })
}
