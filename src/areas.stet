// The routes for areas.
import json { Json }
import server/http { Request, Response, Staff }
import server/verbs { Verbs }
import ./names { Name, Slug }
import ./state { Area, database }

pub fn add_routes(edit router: http.Router<Text>) { router.write("PUT /areas/:area", put_area) }

data AreaBody is Json { name: Name }
data AreaReply is Json { id: Text, name: Text }

fn put_area(caller: Staff<Text>, request: Request, area: Slug, body: AreaBody) -> Response {
  database.write(request, caller, (state, _) => {
    state.areas.put(area, Area { name: body.name })
    http.json_of(200, AreaReply { id: area, name: body.name })
  })
}
