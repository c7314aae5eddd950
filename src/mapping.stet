// The routes that read and edit an area's map.
import error
import json { Json }
import server/http { Request, Response, SignedIn }
import server/verbs { Verbs }
import ./access { Mapper }
import ./names { Slug }
import ./state { database }
import ./survey { Changes }

pub fn add_routes(edit router: http.Router<Text>) {
  router.read("GET /areas/:area/map", show_map)

  // The largest map fits in one request.
  router.with(http.Options { max_body: 16 << 20, cpu: 5s }, group => {
    group.write("PATCH /areas/:area/map", edit_map)
  })
}

fn show_map(_: SignedIn<Text>, request: Request, area: Slug) -> Response {
  database.read(request, state => http.json_of(200, error.found(state.surveys.get(area))))
}

data Totals is Json { junctions: Int, lanes: Int, landmarks: Int }

fn edit_map(mapper: Mapper, request: Request, area: Slug, changes: Changes) -> Response {
  database.write(request, mapper.member, (state, tx) => {
    // They may have been dismissed while their body was arriving.
    access.permit(state, tx.user_id, area, :mapper)
    var survey = state.survey(area)
    if survey.apply(changes) is some(flaw) {
      refusal = error.new(422, "{flaw.problem.explanation}", code: "{flaw.problem}")
      fail error.with_field(refusal, flaw.item)
    }

    // A new landmark that reuses the id mustn't inherit these.
    for id, change in changes.landmarks {
      if change is none { state.clear_corrections(area, id) }
    }

    totals = Totals {
      junctions: survey.junctions.size,
      lanes: survey.lanes.size,
      landmarks: survey.landmarks.size,
    }

    state.surveys.put(area, survey)
    http.json_of(200, totals)
  })
}
