// The routes by which the manager describes the platform.
import json { Json }
import server/http { Request, Response, Staff }
import server/verbs { Verbs }
import ./site { Code, Places, Station }
import ./state { database }

pub fn add_routes(edit router: http.Router<Text>) {
  router.write("PUT /stations/:name", put_station)
}

data NewStation is Json { places: Places }
data StationView is Json { name: Text, places: Int }

fn put_station(manager: Staff<Text>, request: Request, name: Code, new: NewStation) -> Response {
  database.write(request, manager, (state, _) => {
    state.stations.put(name, Station { places: new.places })
    http.json_of(200, StationView { name, places: new.places })
  })
}
