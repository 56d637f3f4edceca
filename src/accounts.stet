// Accounts. Nobody can sign up: a manager's account comes from the server's settings, and a manager
// adds the planners.
import error
import json { Json }
import unicode
import server/account
import server/http { Anyone, Created, NoLimit, Reply, Request, Response, SignedIn, Staff }
import server/members
import server/verbs { Verbs }
import ./access { manager_role }
import ./paging { Page, Wanted }
import ./people { Planner }
import ./site { Code }
import ./state { database }

pub fn add_routes(edit router: http.Router<Text>) {
  router.write("POST /logout", log_out)
  router.read("GET /planners", list_planners)
  router.write("DELETE /planners/:name", remove_planner)
  router.read("GET /managers", list_managers)
  router.write("DELETE /managers/:name", remove_manager)

  // These hash a password, so they get a longer time limit.
  router.with(members.slow, group => {
    group.write("POST /login", log_in)
    group.write("POST /password", change_password)
    group.write("POST /planners", add_planner)
  })
}

// server/members limits this itself.
fn log_in(_: Anyone<NoLimit>, request: Request) -> Response {
  members.log_in_by_name(request, database)
}

fn log_out(caller: SignedIn<Text>, request: Request) -> Response {
  members.log_out(request, caller, database)
}

data PasswordChange is Json { old_password: account.Password, new_password: account.Password }

fn change_password(caller: SignedIn<Text>, request: Request, change: PasswordChange) -> Response {
  members.new_password(
    request,
    caller,
    change.old_password,
    change.new_password,
    database,
    (_, member) => member.to_response(),
  )
}

data NewPlanner is Json { name: Code, password: Text, department: Code }
data PlannerView is Json { name: Text, department: Text }

fn list_planners(_: Staff<Text>, request: Request, wanted: Wanted) -> Page<PlannerView> {
  accounts = database.members()
  database.read(request, state => {
    // A planner who was added just now may be missing from `accounts`.
    page = state.planners.all().page(wanted.cursor, wanted.limit, (id, planner) => {
      PlannerView { name: (try accounts.get(id)).name, department: planner.department }
    })

    Page { items: page.items, next: page.next }
  })
}

fn add_planner(manager: Staff<Text>, request: Request, new: NewPlanner) -> Response {
  password = members.hash_password(new.password, database)
  database.write(request, manager, (state, tx) => {
    member = members.add_account(edit tx, new.name, password, database)
    state.planners.put(member.id, Planner { department: new.department })
    Created(PlannerView { name: member.name, department: new.department }).respond()
  })
}

// Their jobs stay, since those belong to the department.
fn remove_planner(manager: Staff<Text>, request: Request, name: Code) -> Response {
  database.write(request, manager, (state, tx) => {
    access.require_manager(tx)
    member = error.found(tx.members.by_name(name))
    members.remove_account(edit tx, member.id, members.as_staff(manager), database)
    state.planners.remove(member.id)
    http.empty(204)
  })
}

// The library uses each name once, but would add a removed Éva again if the settings said éva.
pub fn add_manager_from_settings() {
  members.add_admin_from_env_with(
    "MANAGER_NAME",
    "MANAGER_PASSWORD",
    database,
    role: manager_role,
    (draft, added) => {
      for name in draft.state.former_managers.all().keys() {
        if draft.tx.members.by_name(name)?.id == added.id {
          fail error.conflict("that manager was removed")
        }
      }
    },
  )
}

data ManagerView is Json { name: Text }
data ManagersView is Json { managers: List<ManagerView> }

fn list_managers(_: Staff<Text>) -> ManagersView {
  managers = access.managers(database.members())
  in_order = managers.sorted_by(member => unicode.name_key(member.name))
  ManagersView { managers: in_order.map(member => ManagerView { name: member.name }) }
}

// A manager's name comes from the settings, so it needn't be a Code.
fn remove_manager(manager: Staff<Text>, request: Request, name: Str) -> Response {
  database.write(request, manager, (state, tx) => {
    access.require_manager(tx)
    member = error.found(tx.members.by_name(name))
    if member.role < manager_role { fail error.not_found() }
    if member.id == tx.user_id {
      fail error.conflict("only another manager can remove you", code: "own_account")
    }

    // Managers rank equally, and `as_staff` reaches only a lower rank.
    members.remove_account(edit tx, member.id, members.allowed_by_app(), database)
    state.former_managers.put(member.name, tx.now)
    http.empty(204)
  })
}
