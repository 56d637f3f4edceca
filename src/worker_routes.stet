// The routes for the register of workers.
import json { Json }
import server/http { Request, Response, SignedIn }
import server/verbs { Verbs }
import ./access
import ./calendar
import ./paging { Page, Wanted }
import ./people { Name, Worker }
import ./site { Code }
import ./state { database }

pub fn add_routes(edit router: http.Router<Text>) {
  router.read("GET /workers", list_workers)
  router.write("PUT /workers/:badge", put_worker)
}

data WorkerView is Json { badge: Text, name: Text, department: Text }

fn worker_view(badge: Str, worker: Worker) -> WorkerView {
  WorkerView { badge, name: worker.name, department: worker.department }
}

fn list_workers(_: SignedIn<Text>, request: Request, wanted: Wanted) -> Page<WorkerView> {
  database.read(request, state => {
    page = state.workers.all()
      .page(wanted.cursor, wanted.limit, (badge, worker) => worker_view(badge, worker))
    Page { items: page.items, next: page.next }
  })
}

data NewWorker is Json { name: Name, department: Code }

fn put_worker(caller: SignedIn<Text>, request: Request, badge: Code, new: NewWorker) -> Response {
  database.write(request, caller, (state, tx) => {
    access.require_department(state, tx, new.department)
    var worker = state.workers.get(badge) else Worker { name: new.name, department: new.department }
    access.require_department(state, tx, worker.department)

    worker.rename(new.name, calendar.day_of(tx.now))
    worker.department = new.department
    state.workers.put(badge, worker)
    http.json_of(200, worker_view(badge, worker))
  })
}
