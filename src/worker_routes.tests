import server/scenarios
import ./scenes { book, new_planner, with_platform, with_server }

test "a planner registers only their own department's workers" with scenarios {
  with_server(manager => {
    (deck, wells) = (new_planner(manager, "deck"), new_planner(manager, "wells"))
    expect deck.put("/workers/ann", `{"name":"Ann","department":"deck"}`).status() == 200
    expect deck.put("/workers/bo", `{"name":"Bo","department":"wells"}`).status() == 403
    expect wells.put("/workers/ann", `{"name":"Ann","department":"wells"}`).status() == 403
    expect manager.put("/workers/ann", `{"name":"Ann","department":"wells"}`).status() == 200

    listed = deck.get("/workers")
    expect listed.int_at("items.size") == 1 and listed.text_at("items.0.department") == "wells"
  })
}

test "a past night's list keeps the name that a worker had then" with scenarios {
  with_platform(manager => {
    _ = book(manager, "ann", 1, 4)
    scenarios.wait(24h)
    expect manager.put("/workers/ann", `{"name":"Annika","department":"deck"}`).status() == 200
    expect manager.get("/nights/2027-03-01").text_at("people.0.name") == "ANN"
    expect manager.get("/nights/2027-03-02").text_at("people.0.name") == "Annika"
  })
}
