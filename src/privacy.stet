// Proves that reading an address or its directions, or reporting a find, reveals nothing that the
// caller may not see. Nothing calls this code.
import error
import server/http { SignedIn }
import server/private_rows { Private }
import ./addresses { AddressReply }
import ./confirming
import ./deliveries
import ./find { Find, Report }
import ./names { Name }
import ./saved { Sheet }
import ./state { Address, State }
import ./story { Answer }

// The GET routes that take an address's id.
pub type Get = address(id: Text) | directions(id: Text)

type Outcome = address(AddressReply) | directions(Sheet) | refused(error.Error)

fn outcome_of(state: State, caller: SignedIn<Text>, get: Get) -> Outcome {
  {
    match get {
      :address(id) => Outcome.address(addresses.reply_for(state, caller, id))
      :directions(id) => Outcome.directions(deliveries.sheet_for(state, caller, id))
    }
  } catch refusal {
    :refused(refusal)
  }
}

// Unless they own it or deliver in its area, a caller is told the same as if it didn't exist.
pub fn others_learn_nothing(
  edit state: State,
  caller: SignedIn<Text>,
  get: Get,
  id: Str,
  owner: Str,
  address: Address,
) -> ProofOnly<Bool> fails nothing {
  claim result

  // This doesn't call `has_duty`, or a mistake there would change the rule along with the code.
  is_courier = state.crew.get((caller.id, address.area)) is some(crew) and crew.duties.has(:courier)
  if owner == caller.id or is_courier { return proof_only(true) }

  state.addresses.remove(id)
  absent = outcome_of(state, caller, get)
  state.addresses.put(id, Private(owner, address))
  present = outcome_of(state, caller, get)
  proof_only(identical(absent, present))
}

// Even the area's couriers are told the same whatever her label and her answers are.
pub fn answers_stay_hidden(
  edit state: State,
  caller: SignedIn<Text>,
  get: Get,
  id: Str,
  owner: Str,
  address: Address,
  label: Name,
  answers: List<Answer>,
) -> ProofOnly<Bool> fails nothing {
  claim result

  if owner == caller.id { return proof_only(true) }

  state.addresses.put(id, Private(owner, address))
  before = outcome_of(state, caller, get)
  state.addresses.put(id, Private(owner, Address { ..address, label, answers }))
  after = outcome_of(state, caller, get)
  proof_only(identical(before, after))
}

// A waiting find changes nothing that anyone else is told, and not even her own directions.
pub fn finds_stay_hidden(
  edit state: State,
  caller: SignedIn<Text>,
  get: Get,
  key: (Text, Text, Text),
  waiting: Private<Find>,
) -> ProofOnly<Bool> fails nothing {
  claim result

  if get is :address(id) and state.addresses.get(id)?.owner == caller.id { return proof_only(true) }

  state.finds.remove(key)
  absent = outcome_of(state, caller, get)
  state.finds.put(key, waiting)
  present = outcome_of(state, caller, get)
  proof_only(identical(absent, present))
}

type Verdict = taken(Find) | refused(error.Error)

fn verdict_on(state: State, caller: SignedIn<Text>, id: Str, report: Report) -> Verdict {
  Verdict.taken(confirming.find_for(state, caller, id, report)) catch refusal { :refused(refusal) }
}

// A report is taken or refused alike, whatever she has answered, saved or confirmed.
pub fn reports_reveal_nothing(
  edit state: State,
  caller: SignedIn<Text>,
  report: Report,
  id: Str,
  owner: Str,
  address: Address,
  other: Address,
) -> ProofOnly<Bool> fails nothing {
  claim result

  state.addresses.put(id, Private(owner, address))
  before = verdict_on(state, caller, id, report)
  state.addresses.put(id, Private(owner, Address { ..other, area: address.area }))
  after = verdict_on(state, caller, id, report)
  proof_only(identical(before, after))
}
