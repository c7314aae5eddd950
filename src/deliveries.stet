// The routes that save an address's directions, and give them to couriers.
import error
import server/http { Request, Response, SignedIn }
import server/verbs { Verbs }
import ./access
import ./addresses
import ./confirming
import ./saved { Saved, Sheet, max_places }
import ./state { State, database }
import ./story { Story }

pub fn add_routes(edit router: http.Router<Text>) {
  router.with(http.Options { cpu: 5s }, group => {
    group.write("PUT /addresses/:id/directions", save)
    group.read("GET /addresses/:id/directions", show)
  })
}

// She may save at any point in the interview, and later answers change nothing until she saves
// again. While it's confirmed, saving only plans a new route.
fn save(caller: SignedIn<Text>, request: Request, id: Str) -> Response {
  addresses.revise(caller, request, id, (atlas, _, address) => {
    if address.confirmed is some(confirmed) {
      return confirming.confirm(atlas, edit address, confirmed.find)
    }

    saved = Saved.of(atlas, Story.of(address.answers).findings(atlas)) catch reason {
      fail match reason {
        :nothing_fits =>
          error.conflict("No place on the map fits now. Take back an answer.", code: "nothing_fits")
        :too_many_places => error.conflict(
          "Over {max_places} places fit. Answer more questions, or take back an answer that you were unsure of.",
          code: "too_many_places",
        )
      }
    }

    response = http.json_of(200, saved.sheet(atlas))
    address.saved = saved
    response
  })
}

fn show(caller: SignedIn<Text>, request: Request, id: Str) -> Sheet {
  database.read(request, state => sheet_for(state, caller, id))
}

pub fn sheet_for(state: State, caller: SignedIn<Text>, id: Str) -> Sheet {
  delivery = access.delivery(state, caller, id)
  if delivery.confirmed is some(confirmed) { return confirmed.sheet(state.atlas(delivery.area)) }
  saved =
    delivery.saved else fail error.conflict("The address hasn't been saved yet.", code: "not_saved")
  saved.sheet(state.atlas(delivery.area))
}
