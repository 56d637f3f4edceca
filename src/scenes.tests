// Helpers for the tests that run the real server on a simulated network, disk and clock. Each scene
// starts on 2027-03-01, just after 09:00 UTC.
import json
import server/scenarios { TestClient, anonymous, as_user }
import ./main

// Starts the server, and gives the scene a client that's logged in as the manager.
pub fn with_server(scene: fn(TestClient)) {
  settings = ["MANAGER_NAME=manager", "MANAGER_PASSWORD=manager password"]
  scenarios.run(main.main, settings: settings, () => scene(log_in("manager")))
}

pub fn log_in(name: Str) -> TestClient {
  as_user(name)
    .with_login(anonymous().post("/login", "name={name}&password={name}+password", :form))
}

// Adds a planner who is named after their department, and logs them in.
pub fn new_planner(manager: TestClient, department: Str) -> TestClient {
  body = json.object()
    .put("name", department)
    .put("password", "{department} password")
    .put("department", department)
    .finish()
  expect manager.post("/planners", body).status() == 201
  log_in(department)
}
