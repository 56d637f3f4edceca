import server/scenarios { anonymous }
import ./scenes { new_planner, with_server }

test "only the manager adds and removes planners" with scenarios {
  with_server(manager => {
    planner = new_planner(manager, "deck")
    another = `{"name":"eve","password":"eve password","department":"deck"}`
    expect planner.post("/planners", another).status() == 403
    expect planner.delete("/planners/deck").status() == 403
    expect manager.delete("/planners/manager").status() == 403

    expect planner.get("/planners").status() == 403
    expect manager.get("/planners").json_at("items") == `[{"name":"deck","department":"deck"}]`

    expect manager.delete("/planners/deck").status() == 204
    expect planner.get("/workers").status() == 401
  })
}

test "a planner replaces the password that the manager gave them" with scenarios {
  with_server(manager => {
    change = `{"old_password":"deck password","new_password":"one of my own"}`
    expect new_planner(manager, "deck").post("/password", change).status() == 200
    expect anonymous().post("/login", `{"name":"deck","password":"deck password"}`).status() == 401
    expect anonymous().post("/login", `{"name":"deck","password":"one of my own"}`).status() == 200
  })
}
