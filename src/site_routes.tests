import server/scenarios { anonymous }
import ./scenes { with_server }

test "the manager adds a lifeboat station, and a stranger can't" with scenarios {
  with_server(manager => {
    expect manager.put("/stations/east", `{"places":60}`).int_at("places") == 60
    expect manager.put("/stations/east", `{"places":0}`).status() == 400
    expect anonymous().put("/stations/east", `{"places":60}`).status() == 401
  })
}

test "a cabin is always linked to a station" with scenarios {
  with_server(manager => {
    cabin = `{"beds":2,"station":"east"}`
    expect manager.put("/cabins/a", cabin).text_at("error") == "unknown_station"
    expect manager.put("/stations/east", `{"places":60}`).status() == 200
    expect manager.put("/cabins/a", cabin).status() == 200
    expect manager.get("/platform").json_at("cabins") == `[{"name":"a","beds":2,"station":"east"}]`

    expect manager.delete("/stations/east").text_at("error") == "in_use"
    expect manager.delete("/cabins/a").status() == 204
    expect manager.delete("/stations/east").status() == 204
    expect manager.get("/platform").int_at("stations.size") == 0
  })
}

test "a platform has at most 1,000 beds" with scenarios {
  with_server(manager => {
    _ = manager.put("/stations/east", `{"places":60}`)
    for n in 0..100 {
      expect manager.put("/cabins/{n}", `{"beds":10,"station":"east"}`).status() == 200
    }

    expect manager.put("/cabins/more", `{"beds":1,"station":"east"}`).status() == 409
  })
}
