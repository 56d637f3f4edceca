import tasks
import server/scenarios { TestClient, anonymous, start }
import ./scenes { book, new_planner, outcome, with_server, with_two_beds }

test "only the manager adds and removes planners" with scenarios {
  with_server(manager => {
    planner = new_planner(manager, "deck")
    another = `{"name":"eve","password":"eve password","department":"deck"}`
    expect planner.post("/planners", another).status() == 403
    expect planner.delete("/planners/deck").status() == 403
    expect manager.delete("/planners/manager").status() == 403

    expect planner.get("/planners").status() == 403
    expect manager.get("/planners").json_at("items") == `[{"name":"deck","department":"deck"}]`

    expect manager.delete("/planners/deck").status() == 204
    expect planner.get("/workers").status() == 401
  })
}

test "a planner replaces the password that the manager gave them" with scenarios {
  with_server(manager => {
    change = `{"old_password":"deck password","new_password":"one of my own"}`
    expect new_planner(manager, "deck").post("/password", change).status() == 200
    expect anonymous().post("/login", `{"name":"deck","password":"deck password"}`).status() == 401
    expect anonymous().post("/login", `{"name":"deck","password":"one of my own"}`).status() == 200
  })
}

// Restarts the server, which makes a manager of a name that it hasn't seen.
fn restart_with(name: Str) {
  start(["MANAGER_NAME={name}", "MANAGER_PASSWORD=manager password"])
}

fn try_login(name: Str) -> scenarios.Reply {
  anonymous()
    .post("/login", json.object().put("name", name).put("password", "manager password").finish())
}

fn new_manager(name: Str) -> TestClient {
  restart_with(name)
  scenarios.as_user(name).with_login(try_login(name))
}

test "a manager removes another, who stays out, though their bookings stay" with scenarios {
  with_two_beds(first => {
    job = book(first, "ann", 3, 10)
    pat = new_planner(first, "deck")
    maria = new_manager("maria")
    expect maria.get("/managers").body == `{"managers":[{"name":"manager"},{"name":"maria"}]}`
    expect pat.get("/managers").status() == 403
    expect pat.delete("/managers/manager").status() == 403

    expect outcome(maria.delete("/managers/maria")) == "409 own_account"
    expect maria.delete("/managers/deck").status() == 404
    expect maria.delete("/managers/nobody").status() == 404
    expect scenes.log_in("deck").get("/jobs").status() == 200
    expect maria.delete("/planners/manager").status() == 403

    expect first.get("/jobs").status() == 200
    expect maria.delete("/managers/manager").status() == 204
    expect first.get("/jobs").status() == 401 and try_login("manager").status() == 401
    expect maria.get("/jobs/{job}").text_at("status") == "booked"

    restart_with("manager")
    expect first.get("/jobs").status() == 401 and try_login("manager").status() == 401
    expect maria.get("/managers").body == `{"managers":[{"name":"maria"}]}`
  })
}

// With `only: []` there are no faults, and just the order of the server's tasks changes.
test "when the only two managers remove each other at once, one stays" with scenarios {
  with_server(first => {
    (names, managers) = (["manager", "maria"], [first, new_manager("maria")])
    statuses = simulate(
      only: [],
      () => tasks.map_index(2, n => managers[n].delete("/managers/{names[1 - n]}").status()),
    )

    // The other is no longer logged in, or loses their rights while their request waits.
    stayer = statuses.find(204) else panic("neither was removed")
    expect statuses[1 - stayer] is 401 | 403
    expect managers[stayer].get("/managers").json_at("managers")
      == "[\{\"name\":\"{names[stayer]}\"}]"
    expect managers[1 - stayer].get("/managers").status() == 401
  })
}

// What a path or a comparison of names might trip on.
const name_parts = [
  "a", "Z", "7", "-", "_", " ", ".", "..", "/", "\\", "%", "%2F", "?", "#", "+", "*", ":", ";",
  "\"", "@", "@example.com", "é", "É", "ß", "İ", "李", "a-name-of-thirty-two-bytes-in-all",
]

type NamePart = Int where 0 <= it < name_parts.size
type NameParts = List<NamePart> where 1 <= it.size <= 4

fn manager_names(client: TestClient) -> List<Text> {
  list = client.get("/managers")
  List.filled_by(list.int_at("managers.size"), n => list.text_at("managers.{n}.name"))
}

// A login takes each of these for the same name.
fn spellings_of(name: Str) -> List<Text> {
  [
    name,
    name.upper_ascii(),
    name.lower_ascii(),
    name.replace("É", "é"),
    name.replace("é", "É"),
    name.replace("é", "e\u{301}"),
  ]
}

// Returns the name that the server made of the setting. It refuses some, such as "a/b" and "..",
// and takes the quotes off others.
fn add_and_remove(manager: TestClient, setting: Str) -> Text? {
  restart_with(setting)
  name = try manager_names(manager).filter(other => other != "manager").first()
  leaver = scenarios.as_user("leaver").with_login(try_login(name))
  path = "/managers/{name.percent_encode()}"
  expect outcome(leaver.delete(path)) == "409 own_account"
  expect outcome(manager.delete(path)) == "204"
  for spelling in spellings_of(setting) {
    scenarios.power_loss()
    restart_with(spelling)
    expect leaver.get("/jobs").status() == 401 and try_login(name).status() == 401
  }

  expect manager_names(manager) == ["manager"] and manager.delete(path).status() == 404
  name
}

test "a manager of any name can be removed, and no restart brings them back" (parts: NameParts)
    with scenarios {
  setting = parts.map(part => name_parts[part]).join("")
  with_server(manager => { _ = add_and_remove(manager, setting) })
}

test "a manager whose name has any one of those parts is removed" with scenarios {
  name = "x{each(name_parts)}y"
  with_server(manager => {
    expect add_and_remove(manager, name) == if name.has('/') { none } else { some(name) }
  })
}

test "a removed manager's name is free for a planner, and names like it for a manager"
    with scenarios {
  with_server(manager => {
    (removed, similar) = each(("Strauß", "Strauss"), ("Éva", "Eva"), ("İpek", "Ipek"))
    for name in ["maria", removed] { _ = add_and_remove(manager, name) }
    _ = new_planner(manager, "maria")
    restart_with(similar)
    expect manager_names(manager).has(similar)
  })
}

test "starting with a planner's name doesn't make them a manager" with scenarios {
  with_server(manager => {
    _ = new_planner(manager, "pat")
    restart_with("pat")
    expect scenes.log_in("pat").get("/managers").status() == 403
    expect manager_names(manager) == ["manager"]
  })
}

test "managers are listed in order of name, whatever its case" with scenarios {
  with_server(manager => {
    for name in ["Zoe", "adam", "Maria Lopez"] { restart_with(name) }
    _ = new_planner(manager, "deck")
    expect manager_names(manager) == ["adam", "manager", "Maria Lopez", "Zoe"]
  })
}
