import server/scenarios { anonymous }
import ./scenes { with_server }

test "the manager adds a lifeboat station, and a stranger can't" with scenarios {
  with_server(manager => {
    expect manager.put("/stations/east", `{"places":60}`).int_at("places") == 60
    expect manager.put("/stations/east", `{"places":0}`).status() == 400
    expect anonymous().put("/stations/east", `{"places":60}`).status() == 401
  })
}
