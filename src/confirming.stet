// The routes by which couriers report where they found a door, and its owner decides on that.
import error
import json { Json }
import server/http { Created, Reply, Request, Response, SignedIn }
import server/private_rows { Private }
import server/verbs { Verbs }
import ./access
import ./addresses { Draft }
import ./atlas { Atlas }
import ./find { Confirmation, Find, Report, Waiting }
import ./state { Address, State, database }

pub fn add_routes(edit router: http.Router<Text>) {
  router.with(http.Options { cpu: 5s }, group => {
    group.write("POST /addresses/:id/finds", report_find)
    group.write("DELETE /addresses/:id/finds/:find", reject)
    group.write("PUT /addresses/:id/confirmation", accept)
    group.write("DELETE /addresses/:id/confirmation", withdraw)
  })
}

data FindId is Json { id: Text }

fn report_find(caller: SignedIn<Text>, request: Request, id: Str, report: Report) -> Response {
  database.write(request, caller, (state, tx) => {
    find = find_for(state, caller, id, report)
    find_id = tx.new_id()
    state.add_find(id, find_id, tx.user_id, find)
    Created(FindId { id: find_id }).respond()
  })
}

// Decides whether a report is taken.
pub fn find_for(state: State, caller: SignedIn<Text>, id: Str, report: Report) -> Find {
  area = access.area_to_report_in(state, caller, id)
  Find.of(state.survey(area), report) else fail error.new(
    422,
    "Give a lane on the map, one of its ends, and a distance that's strictly between them.",
    code: "bad_spot",
  )
}

// Fails with 404 unless that find is waiting.
fn waiting_find(finds: [Waiting], find_id: Str) -> Waiting {
  error.found(finds.first_where(waiting => waiting.id == find_id))
}

fn reject(caller: SignedIn<Text>, request: Request, id: Str, find: Str) -> Response {
  database.write(request, caller, (state, _) => {
    rejected = waiting_find(access.finds_to_read(state, caller, id), find)
    state.finds.remove((id, rejected.id, rejected.courier))
    http.empty(204)
  })
}

data Choice is Json { find: Text }

fn accept(caller: SignedIn<Text>, request: Request, id: Str, choice: Choice) -> Response {
  draft = Draft.make(caller, request, id, (atlas, finds, address) => {
    confirm(atlas, edit address, waiting_find(finds, choice.find).find)
  }) catch refusal {
    return addresses.refuse(caller, request, refusal)
  }

  database.write(request, caller, (state, tx) => {
    // It may have been rejected or replaced since the draft was made.
    _ = waiting_find(access.finds_to_read(state, caller, id), choice.find)
    state.clear_finds(id)
    draft.save(edit state, tx)
  })
}

// Makes the find her place, with a newly planned route, and replies with her directions.
pub fn confirm(atlas: Atlas, edit address: Address, find: Find) -> Response {
  confirmed = Confirmation.of(atlas, find) else fail error.conflict(
    "The lane has been redrawn or removed since the door was found.",
    code: "out_of_date",
  )

  response = http.json_of(200, confirmed.sheet(atlas))
  address.confirmed = confirmed
  response
}

fn withdraw(caller: SignedIn<Text>, request: Request, id: Str) -> Response {
  database.write(request, caller, (state, tx) => {
    var address = access.address_to_change(state, tx, id)
    if address.confirmed is none { fail error.not_found() }
    address.confirmed = none
    state.addresses.put(id, Private(tx.user_id, address))
    http.empty(204)
  })
}
