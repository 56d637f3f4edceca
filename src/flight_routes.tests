import server/scenarios { wait }
import ./scenes { with_server }

test "a day's flights are listed by time, and can be changed until they leave" with scenarios {
  with_server(manager => {
    expect manager.put("/flights/2027-03-01/a", `{"time":"15:00","seats":19}`).status() == 200
    expect manager.put("/flights/2027-03-01/b", `{"time":"10:00","seats":12}`).status() == 200
    expect manager.put("/flights/2027-03-01/c", `{"time":"08:00","seats":12}`).text_at("error")
      == "flight_left"
    expect manager.get("/flights/2027-03-01").text_at("flights.0.name") == "b"

    wait(2h)
    expect manager.put("/flights/2027-03-01/b", `{"time":"16:00","seats":12}`).text_at("error")
      == "flight_left"
    expect manager.delete("/flights/2027-03-01/b").text_at("error") == "flight_left"
    expect manager.delete("/flights/2027-03-01/a").status() == 204
    expect manager.get("/flights/2027-03-01").int_at("flights.size") == 1
  })
}
