// Who may do what. Handlers don't test the caller themselves.
import error
import server/http { SignedIn }
import server/private_rows { Private }
import server/saved_state { Tx }
import server/store
import server/verbs
import ./find { Confirmation, Find, Waiting }
import ./names { Slug }
import ./saved { Saved }
import ./state { Address, Duty, State, database }

// Fails unless the area exists and the member has this duty in it.
pub fn permit(state: State, member: Str, area: Str, duty: Duty) {
  // This doesn't call `has_duty`, or a mistake there would change the rule along with the code.
  claim succeeds
    == (state.areas.has(area) and state.crew.get((member, area))?.duties.has(duty) == true)

  if not state.areas.has(area) { fail error.not_found() }
  if not state.has_duty(member, area, duty) {
    fail error.forbidden("You aren't a {duty} in this area.", code: "not_{duty}")
  }
}

// A mapper of the area in the path. Anyone else is refused before their body is read.
pub check Mapper { pub readonly member: SignedIn<Text> }

data InArea { area: Slug }

pub Mapper is verbs.Caller<Text> {
  checks = ["mapper"]
  fn admit(take by: SignedIn<Text>, given: InArea, edit _tx: verbs.NoDatabase) -> Mapper {
    permit(database.state(), by.id, given.area, :mapper)
    Mapper { member: by }
  }
}

pub fn address_to_read(state: State, caller: SignedIn<Text>, id: Str) -> Address {
  claim succeeds == (state.addresses.row(id)?.owner == caller.id)

  own_address(state, caller.id, id)
}

pub fn address_to_change(state: State, tx: Tx, id: Str) -> Address {
  claim succeeds == (state.addresses.row(id)?.owner == tx.user_id)

  own_address(state, tx.user_id, id)
}

// Someone else's address gets 404, as if it didn't exist.
fn own_address(state: State, member: Str, id: Str) -> Address {
  stored = error.found(state.addresses.get(id))
  copy error.found(stored.read(private_rows.read_as(member)))
}

// The newest comes first.
pub fn finds_to_read(state: State, caller: SignedIn<Text>, id: Str) -> List<Waiting> {
  claim if succeeds { state.addresses.row(id)?.owner == caller.id }

  if state.addresses.get(id)?.owner != caller.id { fail error.not_found() }
  own_finds(state.finds, caller.id, id)
}

// This is given just the one table, so that src/privacy.stet can tell that it reads no address.
fn own_finds(
  finds: store.Table<(Text, Text, Text), Private<Find>>,
  member: Str,
  address: Str,
) -> List<Waiting> {
  var waiting = List<Waiting>()
  for ((_, id, courier), stored) in finds.all().under(address).reversed().to_list() {
    find =
      stored.read(private_rows.read_as(member)) else panic("a find belongs to its address's owner")
    waiting.push(Waiting { id, courier, find })
  }

  waiting
}

// The part of an address that a courier may see.
pub data Delivery { area: Text, saved: Saved?, confirmed: Confirmation? }

// A courier has to be given the id, since nothing lists other people's addresses.
pub fn delivery(state: State, caller: SignedIn<Text>, id: Str) -> Delivery {
  claim if succeeds {
    state.addresses.row(id)?.owner == caller.id or state.has_duty(caller.id, result.area, :courier)
  }

  stored = error.found(state.addresses.get(id))
  Address { area, saved, confirmed, .. } = own_address(state, stored.owner, id)
  if stored.owner != caller.id and not state.has_duty(caller.id, area, :courier) {
    fail error.not_found()
  }

  Delivery { area, saved, confirmed }
}

// Only a courier of the address's area may report a find. Its owner is told why she can't.
pub fn area_to_report_in(state: State, caller: SignedIn<Text>, id: Str) -> Text {
  claim if succeeds { state.has_duty(caller.id, result, :courier) }

  area = delivery(state, caller, id).area
  permit(state, caller.id, area, :courier)
  area
}
