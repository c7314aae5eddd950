// The stored data, and the rules that it follows. Rows are kept in memory, and each change is
// synced to a log on disk before its response is sent.
import json { Json }
import server/private_rows { Private }
import server/saved_state { Tx }
import server/store
import ./atlas { Atlas }
import ./find { Confirmation, Find }
import ./names { Name, Slug }
import ./old_rows { AddressV2 }
import ./saved { Saved }
import ./story { Answer }
import ./survey { Survey }

pub const admin_role = 1
const max_addresses = 100  // for each member
const max_finds = 10       // for each address

// A neighbourhood that's mapped as a whole.
pub data Area { name: Name }

pub type Duty = mapper | courier
pub Duty is Json

pub data Crew { duties: List<Duty> }

// A confirmation outranks her answers and what she saved from them, which wait as they were in case
// she withdraws it.
pub data Address {
  area: Slug,
  label: Name,
  answers: List<Answer> = [],
  saved: Saved? = none,
  confirmed: Confirmation? = none,
}

pub Address is store.Row {
  version = 3
  fn upgrade(take old: AddressV2) -> Address { old.upgraded() }
}

pub data AddressIndexes { owner: store.Index<Text> }

pub AddressIndexes is store.Indexes<Text, Private<Address>> {
  fn add_keys(edit self, _id: Text, address: Private<Address>) { @owner.add(address.owner) }
}

// How a landmark misled a courier.
pub type Fault = gone | wrong_side | wrong_place | easily_confused
pub Fault is Json

pub data Correction { fault: Fault }

pub type State {
  pub areas: store.Table<Text, Area> = store.Table(),
  pub crew: store.Table<(Text, Text), Crew> = store.Table(),  // by member and area
  pub surveys: store.Table<Text, Survey> = store.Table(),     // by area
  pub addresses: store.Table<Text, Private<Address>, store.InMemory, AddressIndexes> =
    store.Table(),

  // By area, landmark and courier, so each courier counts once.
  pub corrections: store.Table<(Text, Text, Text), Correction> = store.Table(),

  // By address, id and courier, so the oldest comes first. Each belongs to its address's owner, and
  // is kept apart from her address so that no courier's request writes that.
  pub finds: store.Table<(Text, Text, Text), Private<Find>> = store.Table(),
}

pub State is store.Tables

pub fn State.has_duty(self, member: Str, area: Str, duty: Duty) -> Bool {
  @crew.get((member, area)) is some(crew) and crew.duties.has(duty)
}

pub fn State.survey(self, area: Str) -> Survey {
  @surveys.get(area) else panic("an area gets a survey as it's made, and neither is removed")
}

// How many couriers have corrected each landmark, if any have.
pub fn State.couriers_misled(self, area: Str) -> Map<Text, Size> {
  count_couriers(@corrections, area)
}

// This is given just the one table, so that src/privacy.stet can tell that it reads no address.
fn count_couriers(
  corrections: store.Table<(Text, Text, Text), Correction>,
  area: Str,
) -> Map<Text, Size> {
  var counts = Map<Text, Size>()
  for (_, landmark, _) in corrections.all().under(area).keys() {
    counts.get_or_insert(landmark, 0) += 1
  }

  counts
}

pub fn State.clear_corrections(edit self, area: Str, landmark: Str) {
  _ = @corrections.remove_range(:under((area, landmark)))
}

pub fn State.atlas(self, area: Str) -> Atlas { Atlas(@survey(area), @couriers_misled(area)) }

pub fn State.address_ids(self, owner: Str) -> List<Text> {
  @addresses.all_with_key(it => it.owner, owner).keys()
}

// Replaces the courier's own waiting find, or else pushes out the oldest if there's no room. The id
// has to sort after those of the earlier finds.
pub fn State.add_find(edit self, address: Str, id: Str, courier: Str, take find: Find) {
  owner = @addresses.get(address)?.owner else panic("a find is only taken for an address")
  waiting = @finds.keys_in(:under(address))
  @finds.insert((address, id, courier), Private(owner, find))
  if waiting.first_where(((_, _, by)) => by == courier) is some(own) {
    @finds.remove(own)
  } else if waiting.size >= max_finds {
    @finds.remove(waiting[0])
  }
}

pub fn State.clear_finds(edit self, address: Str) { _ = @finds.remove_range(:under(address)) }

pub fn State.remove_address(edit self, id: Str) {
  @addresses.remove(id)
  @clear_finds(id)
}

pub const database = saved_state.Database<State>.new()

// Deletes a removed member's rows, apart from their corrections, which are about the map, and the
// finds that they reported, which are the customers'. The library calls it as that member.
pub fn State.remove_member(edit self, edit tx: Tx, _member_id: Str) {
  // A new table won't compile until it's listed here.
  State { areas: _, crew: _, surveys: _, addresses: _, corrections: _, finds: _ } = self
  _ = @crew.remove_range(:under(tx.user_id))
  for id in @address_ids(tx.user_id) { @remove_address(id) }
}

pub State is saved_state.Stored {
  keeps_members = true

  // This runs after every change, whichever route made it. If a rule is broken, nothing is saved.
  fn rules(before: State, after: State, edit tx: Tx) {
    // A new table won't compile until it's listed here.
    State { areas, crew, surveys, addresses, corrections, finds } = after

    is_admin = tx.role >= admin_role
    named_by_admin = areas.all_changes(before.areas, (_, _, _) => is_admin)
    kept_named_by_admin = tx.keeps_rule("only an admin names areas", named_by_admin)
    proved require kept_named_by_admin

    appointed_by_admin = crew.all_changes(before.crew, ((member, _), _, now) => {
      is_admin or (member == tx.user_id and now is none)
    })

    kept_appointed_by_admin =
      tx.keeps_rule("only an admin appoints mappers and couriers", appointed_by_admin)
    proved require kept_appointed_by_admin

    drawn_by_mapper = surveys.all_changes(before.surveys, (area, was, now) => {
      before.has_duty(tx.user_id, area, :mapper) or (is_admin and was is none and now == Survey {})
    })

    kept_drawn_by_mapper = tx.keeps_rule("only an area's mappers change its map", drawn_by_mapper)
    proved require kept_drawn_by_mapper

    usable = surveys.all_changes(before.surveys, (_, _, now) => {
      now is some(survey) and survey.flaw() is none
    })

    tx.guard_rule("a saved map has no flaws", usable)

    only_own = addresses.all_old_rows(before.addresses, address => address.owner == tx.user_id)
      and addresses.all_new_values(
        before.addresses,
        address => address.owner,
        id => id == tx.user_id,
      )
    kept_only_own = tx.keeps_rule("a member changes only their own addresses", only_own)
    proved require kept_only_own

    rightly_corrected = corrections.all_changes(
      before.corrections,
      ((area, _, courier), _, now) => {
        if now is none {
          before.has_duty(tx.user_id, area, :mapper)
        } else {
          courier == tx.user_id and before.has_duty(courier, area, :courier)
        }
      },
    )
    kept_rightly_corrected =
      tx.keeps_rule("couriers correct in their own name, and only mappers clear", rightly_corrected)
    proved require kept_rightly_corrected

    rightly_reported = finds.all_changes(before.finds, ((address, _, courier), was, now) => {
      find = now else return true
      was is none and courier == tx.user_id and addresses.get(address)?.owner == find.owner
    })

    kept_rightly_reported = tx.keeps_rule(
      "a find is reported to its address's owner in its courier's own name, and never edited",
      rightly_reported,
    )
    proved require kept_rightly_reported

    rightly_removed = finds.all_changes(before.finds, ((address, _, courier), was, now) => {
      is_full = finds.count_under(address) == max_finds
      now is not none or was?.owner == tx.user_id or courier == tx.user_id or is_full
    })

    tx.guard_rule("only its owner or a newer find removes a find", rightly_removed)

    few_wait = finds.all_changes(before.finds, ((address, _, _), _, _) => {
      finds.count_under(address) <= max_finds
    })

    tx.guard_rule("at most 10 finds wait", few_wait)

    none_left = addresses.all_changes(before.addresses, (id, _, now) => {
      now is not none or finds.count_under(id) == 0
    })

    tx.guard_rule("a deleted address leaves no finds", none_left)

    tx.guard_rule(
      "a member has at most 100 addresses",
      addresses.count_by(it => it.owner, tx.user_id) <= max_addresses,
      message: "You have too many addresses.",
    )
  }
}
