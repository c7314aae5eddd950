// The routes by which a customer sets up her address.
import error
import json { Json }
import server/http { Created, Reply, Request, Response, SignedIn }
import server/private_rows { Private }
import server/saved_state { Tx }
import server/verbs { Verbs }
import ./access
import ./atlas { Atlas }
import ./find { ListedFind, Waiting }
import ./interview { Progress, Travelling }
import ./names { Name, Slug }
import ./state { Address, State, database }

pub fn add_routes(edit router: http.Router<Text>) {
  router.read("GET /addresses", list)
  router.write("DELETE /addresses/:id", delete)

  // These search the area's map.
  router.with(http.Options { cpu: 5s }, group => {
    group.write("POST /addresses", create)
    group.read("GET /addresses/:id", show)
    group.write("POST /addresses/:id/answers", answer)
    group.write("DELETE /addresses/:id/answers/:number", take_back)
  })
}

data QuestionReply { id: Text, text: Text, choices: List<Text> }

pub data AddressReply {
  id: Text,
  area: Text,
  label: Text,
  answers: List<Text>,
  set_aside: List<Text>,
  is_saved: Bool,
  places_left: Int,
  question: QuestionReply?,
  finds: List<ListedFind>,
}

AddressReply is Json { writes_null = true }

fn reply(
  id: Str,
  address: Address,
  finds: [Waiting],
  atlas: Atlas,
  progress: Progress,
) -> AddressReply {
  is_confirmed = address.confirmed is not none
  asking = if is_confirmed { none } else { progress.question }
  AddressReply {
    id,
    area: address.area,
    label: address.label,
    answers: List.filled_by(
      address.answers.size,
      at => address.answers[at].summary(address.answers[..at]),
    ),
    set_aside: progress.findings.set_aside.map(name => "{name}"),
    is_saved: is_confirmed or address.saved is not none,
    places_left: if is_confirmed { 1 } else { progress.findings.places.size },
    question: asking.map(question => QuestionReply {
      id: question.id(atlas, address.answers.size),
      text: question.wording(atlas),
      choices: question.choices(),
    }),
    finds: find.list(atlas, finds, progress.findings.places),
  }
}

fn current_reply(id: Str, address: Address, finds: [Waiting], atlas: Atlas) -> AddressReply {
  reply(id, address, finds, atlas, interview.progress(atlas, address.answers))
}

data ListedAddress { id: Text, area: Text, label: Text }
data AddressesReply is Json { addresses: List<ListedAddress> }

fn list(caller: SignedIn<Text>, request: Request) -> AddressesReply {
  database.read(request, state => {
    var addresses = List<ListedAddress>()
    for id in state.address_ids(caller.id) {
      address = access.address_to_read(state, caller, id)
      addresses.push(ListedAddress { id, area: address.area, label: address.label })
    }

    AddressesReply { addresses }
  })
}

fn show(caller: SignedIn<Text>, request: Request, id: Str) -> AddressReply {
  database.read(request, state => reply_for(state, caller, id))
}

pub fn reply_for(state: State, caller: SignedIn<Text>, id: Str) -> AddressReply {
  address = access.address_to_read(state, caller, id)
  current_reply(id, address, access.finds_to_read(state, caller, id), state.atlas(address.area))
}

data NewAddress is Json { area: Slug, label: Name }

fn create(caller: SignedIn<Text>, request: Request, new: NewAddress) -> Response {
  address = Address { area: new.area, label: new.label }
  opening = database.read(request, state => {
    if not state.areas.has(new.area) {
      fail error.new(422, "There's no such area.", code: "unknown_area")
    }

    current_reply("", address, [], state.atlas(new.area))
  })

  database.write(request, caller, (state, tx) => {
    id = tx.new_id()
    state.addresses.insert(id, Private(tx.user_id, address))
    Created(AddressReply { ..opening, id }).respond()
  })
}

// An edit to an address, and the reply to give once it's saved. Searching a large map can take a
// good part of a second, and every other writer would wait for that inside a change, so an edit is
// drafted first.
pub type Draft { id: Text, before: Address, after: Address, response: Response }

pub fn Draft.make(
  caller: SignedIn<Text>,
  request: Request,
  id: Str,
  make_edit: pure fn(Atlas, [Waiting], edit Address) -> Response fails error.Error,
) -> Draft {
  database.read(request, state => {
    before = access.address_to_read(state, caller, id)
    var after = copy before
    response =
      make_edit(state.atlas(before.area), access.finds_to_read(state, caller, id), edit after)
    Draft { id, before, after, response }
  })
}

// Fails unless the address is still as it was. The map may have changed, which is harmless: it can
// change at any later time too.
pub fn Draft.save(self, edit state: State, tx: Tx) -> Response {
  if access.address_to_change(state, tx, @id) != @before {
    fail error.conflict("Another request has just changed this address.", code: "changed")
  }

  state.addresses.put(@id, Private(tx.user_id, @after))
  @response
}

// A retry is refused once its first try has worked. Failing in a write gives it that first reply.
pub fn refuse(caller: SignedIn<Text>, request: Request, refusal: error.Error) -> Response {
  database.write(request, caller, (_, _) => fail refusal)
}

// Drafts an edit, and saves it.
pub fn revise(
  caller: SignedIn<Text>,
  request: Request,
  id: Str,
  make_edit: pure fn(Atlas, [Waiting], edit Address) -> Response fails error.Error,
) -> Response {
  draft = Draft.make(caller, request, id, make_edit) catch refusal {
    return refuse(caller, request, refusal)
  }

  database.write(request, caller, (state, tx) => draft.save(edit state, tx))
}

fn delete(caller: SignedIn<Text>, request: Request, id: Str) -> Response {
  database.write(request, caller, (state, tx) => {
    _ = access.address_to_change(state, tx, id)
    state.remove_address(id)
    http.empty(204)
  })
}

// Questions ask about the way home, so that's the direction unless she states the other.
data NewAnswer is Json { question: Text, answer: Text, travelling: Travelling = :home }
data UnknownLandmark is Json { error: Text, message: Text, suggestions: List<Text> }

fn answer(caller: SignedIn<Text>, request: Request, id: Str, new: NewAnswer) -> Response {
  revise(caller, request, id, (atlas, finds, address) => {
    check_unconfirmed(address)
    question = interview.progress(atlas, address.answers).question else fail wrong_question()
    if question.id(atlas, address.answers.size) != new.question { fail wrong_question() }

    heard = question.hear(atlas, new.answer, new.travelling) catch misheard {
      match misheard {
        :not_a_choice =>
          fail error.new(422, "Answer with one of the choices.", code: "not_a_choice")
        :unknown_landmark => return unknown_landmark(atlas, new.answer)
      }
    }

    address.answers.push(heard)
    progress = interview.progress(atlas, address.answers)
    if progress.findings.places.is_empty() {
      fail error.conflict(
        "No place on the map fits that. Check it, say that you're unsure, or take back an earlier answer.",
        code: "nothing_fits",
      )
    }

    http.json_of(200, reply(id, address, finds, atlas, progress))
  })
}

fn check_unconfirmed(address: Address) {
  if address.confirmed is not none {
    fail error.conflict("Withdraw your confirmation to change your answers.", code: "confirmed")
  }
}

fn wrong_question() -> error.Error {
  error.conflict("That isn't the question that's being asked now.", code: "wrong_question")
}

fn unknown_landmark(atlas: Atlas, said: Str) -> Response {
  refusal = UnknownLandmark {
    error: "unknown_landmark",
    message: "That landmark isn't on the map. Try another name, or another landmark.",
    suggestions: if Name.of(said.trim()) is some(name) { atlas.suggestions(name) } else { [] },
  }

  http.json(422, json.encode(refusal))
}

// Later answers go too, since their questions depended on this one.
fn take_back(caller: SignedIn<Text>, request: Request, id: Str, number: Int) -> Response {
  revise(caller, request, id, (atlas, finds, address) => {
    check_unconfirmed(address)
    if not 1 <= number <= address.answers.size { fail error.not_found() }
    address.answers.truncate(number - 1)
    http.json_of(200, current_reply(id, address, finds, atlas))
  })
}
