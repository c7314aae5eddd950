// The routes for areas, and for appointing their mappers and couriers.
import error
import json { Json }
import server/http { Request, Response, SignedIn, Staff }
import server/verbs { Verbs }
import ./names { Name, Slug }
import ./state { Area, Crew, Duty, database }
import ./survey { Survey }

pub fn add_routes(edit router: http.Router<Text>) {
  router.read("GET /areas", list_areas)
  router.write("PUT /areas/:area", put_area)
  router.write("PUT /areas/:area/crew/:name", appoint)
}

data ListedArea { id: Text, name: Text, your_duties: List<Duty> }
data AreasReply is Json { areas: List<ListedArea> }

fn list_areas(caller: SignedIn<Text>, request: Request) -> AreasReply {
  database.read(request, state => {
    var areas = List<ListedArea>()
    for (id, area) in state.areas.all().to_list() {
      your_duties = Duty.all.filter(duty => state.has_duty(caller.id, id, duty))
      areas.push(ListedArea { id, name: area.name, your_duties })
    }

    AreasReply { areas }
  })
}

data AreaBody is Json { name: Name }
data AreaReply is Json { id: Text, name: Text }

fn put_area(caller: Staff<Text>, request: Request, area: Slug, body: AreaBody) -> Response {
  database.write(request, caller, (state, _) => {
    if not state.areas.has(area) { state.surveys.insert(area, Survey {}) }
    state.areas.put(area, Area { name: body.name })
    http.json_of(200, AreaReply { id: area, name: body.name })
  })
}

data CrewBody is Json { duties: List<Duty> }

// Replaces a member's duties in an area, so an empty list dismisses them.
fn appoint(
  caller: Staff<Text>,
  request: Request,
  area: Slug,
  name: Str,
  body: CrewBody,
) -> Response {
  database.write(request, caller, (state, tx) => {
    if not state.areas.has(area) { fail error.not_found() }
    member = error.found(tx.members.by_name(name))
    duties = Duty.all.filter(duty => body.duties.has(duty))
    if duties.is_empty() {
      state.crew.remove((member.id, area))
    } else {
      state.crew.put((member.id, area), Crew { duties })
    }

    http.empty(204)
  })
}
