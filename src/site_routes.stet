// The routes by which a manager describes the platform.
import error
import json { Json }
import server/http { Request, Response, SignedIn, Staff }
import server/verbs { Verbs }
import ./schedule
import ./site { Beds, Cabin, Code, Places, Station }
import ./state { database }

pub fn add_routes(edit router: http.Router<Text>) {
  router.read("GET /platform", show_platform)
  router.write("PUT /stations/:name", put_station)
  router.write("DELETE /stations/:name", remove_station)
  router.write("PUT /cabins/:name", put_cabin)
  router.write("DELETE /cabins/:name", remove_cabin)
}

data StationView is Json { name: Text, places: Int }
data CabinView is Json { name: Text, beds: Int, station: Text }
data PlatformView is Json { stations: List<StationView>, cabins: List<CabinView> }

fn station_view(name: Str, station: Station) -> StationView {
  StationView { name, places: station.places }
}

fn cabin_view(name: Str, cabin: Cabin) -> CabinView {
  CabinView { name, beds: cabin.beds, station: cabin.station }
}

fn show_platform(_: SignedIn<Text>, request: Request) -> PlatformView {
  database.read(request, state => PlatformView {
    stations: state.stations.all().map(row => station_view(row.key(), row.value())),
    cabins: state.cabins.all().map(row => cabin_view(row.key(), row.value())),
  })
}

data NewStation is Json { places: Places }

fn put_station(manager: Staff<Text>, request: Request, name: Code, new: NewStation) -> Response {
  database.write(request, manager, (state, tx) => {
    station = Station { places: new.places }
    state.stations.put(name, station)
    schedule.replan_all(edit state, tx.now)
    http.json_of(200, station_view(name, station))
  })
}

fn remove_station(manager: Staff<Text>, request: Request, name: Code) -> Response {
  database.write(request, manager, (state, _) => {
    if not state.stations.has(name) { fail error.not_found() }
    if state.cabins.all().any(row => row.value().station == name) {
      fail error.conflict("link its cabins to another station first", code: "in_use")
    }

    state.stations.remove(name)
    http.empty(204)
  })
}

data NewCabin is Json { beds: Beds, station: Code }

fn put_cabin(manager: Staff<Text>, request: Request, name: Code, new: NewCabin) -> Response {
  database.write(request, manager, (state, tx) => {
    error.check(
      state.stations.has(new.station),
      "there is no such station",
      code: "unknown_station",
    )
    cabin = Cabin { beds: new.beds, station: new.station }
    state.cabins.put(name, cabin)
    schedule.replan_all(edit state, tx.now)
    http.json_of(200, cabin_view(name, cabin))
  })
}

fn remove_cabin(manager: Staff<Text>, request: Request, name: Code) -> Response {
  database.write(request, manager, (state, tx) => {
    if not state.cabins.has(name) { fail error.not_found() }
    state.cabins.remove(name)
    schedule.replan_all(edit state, tx.now)
    http.empty(204)
  })
}
