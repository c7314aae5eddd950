// The routes by which couriers report misleading landmarks, and mappers deal with those.
import error
import json { Json }
import server/http { Request, Response, SignedIn }
import server/verbs { Verbs }
import ./access
import ./names { Slug }
import ./state { Correction, Fault, State, database }
import ./trust { is_doubted, trust_after }

pub fn add_routes(edit router: http.Router<Text>) {
  router.read("GET /areas/:area/corrections", list)
  router.write("POST /areas/:area/landmarks/:landmark/corrections", correct)
  router.write("DELETE /areas/:area/landmarks/:landmark/corrections", clear)
}

data Standing is Json { landmark: Text, trust: Int, is_doubted: Bool, faults: List<Fault> }

fn standing(state: State, area: Str, landmark: Str) -> Standing {
  faults = state.corrections.all().under((area, landmark)).values().map(it => it.fault)
  trust = trust_after(faults.size)
  Standing { landmark, trust, is_doubted: is_doubted(trust), faults }
}

data CorrectionsReply is Json { landmarks: List<Standing> }

// The least trusted come first.
fn list(caller: SignedIn<Text>, request: Request, area: Slug) -> CorrectionsReply {
  database.read(request, state => {
    access.permit(state, caller.id, area, :mapper)
    landmarks = state.couriers_misled(area).map((landmark, _) => standing(state, area, landmark))
    CorrectionsReply { landmarks: landmarks.sorted_by(it => it.trust) }
  })
}

fn check_landmark(state: State, area: Str, landmark: Str) {
  if state.surveys.read(area, survey => survey.landmarks.has(landmark)) != true {
    fail error.not_found()
  }
}

data NewCorrection is Json { fault: Fault }

// A courier's second correction of a landmark replaces their first.
fn correct(
  caller: SignedIn<Text>,
  request: Request,
  area: Slug,
  landmark: Slug,
  new: NewCorrection,
) -> Response {
  database.write(request, caller, (state, tx) => {
    access.permit(state, tx.user_id, area, :courier)
    check_landmark(state, area, landmark)
    state.corrections.put((area, landmark, tx.user_id), Correction { fault: new.fault })
    http.json_of(200, standing(state, area, landmark))
  })
}

// A mapper does this once they've checked the landmark, and mended the map if it was wrong.
fn clear(caller: SignedIn<Text>, request: Request, area: Slug, landmark: Slug) -> Response {
  database.write(request, caller, (state, tx) => {
    access.permit(state, tx.user_id, area, :mapper)
    check_landmark(state, area, landmark)
    state.clear_corrections(area, landmark)
    http.empty(204)
  })
}
