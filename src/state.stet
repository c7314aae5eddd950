// The stored data, and the rules that it follows. Rows are kept in memory, and each change is
// synced to a log on disk before its response is sent.
import json { Json }
import server/saved_state { Tx }
import server/store
import ./names { Name }
import ./survey { Survey }

pub const admin_role = 1

// A neighbourhood that's mapped as a whole.
pub data Area { name: Name }

pub type Duty = mapper | courier
pub Duty is Json

pub data Crew { duties: List<Duty> }

pub type State {
  pub areas: store.Table<Text, Area> = store.Table(),
  pub crew: store.Table<(Text, Text), Crew> = store.Table(),  // by member and area
  pub surveys: store.Table<Text, Survey> = store.Table(),     // by area
}

pub State is store.Tables

pub fn State.has_duty(self, member: Str, area: Str, duty: Duty) -> Bool {
  @crew.get((member, area)) is some(crew) and crew.duties.has(duty)
}

pub fn State.survey(self, area: Str) -> Survey {
  @surveys.get(area) else panic("an area gets a survey as it's made, and neither is removed")
}

pub const database = saved_state.Database<State>.new()

// Deletes a removed member's rows. The library calls it as that member.
pub fn State.remove_member(edit self, edit tx: Tx, _member_id: Str) {
  // A new table won't compile until it's listed here.
  State { areas: _, crew: _, surveys: _ } = self
  _ = @crew.remove_range(:under(tx.user_id))
}

pub State is saved_state.Stored {
  keeps_members = true

  // This runs after every change, whichever route made it. If a rule is broken, nothing is saved.
  fn rules(before: State, after: State, edit tx: Tx) {
    State { areas, crew, surveys } = after  // A new table won't compile until it's listed here.

    is_admin = tx.role >= admin_role
    named_by_admin = areas.all_changes(before.areas, (_, _, _) => is_admin)
    tx.guard_rule("only an admin names areas", named_by_admin)

    appointed_by_admin = crew.all_changes(before.crew, ((member, _), _, now) => {
      is_admin or (member == tx.user_id and now is none)
    })

    tx.guard_rule("only an admin appoints mappers and couriers", appointed_by_admin)

    drawn_by_mapper = surveys.all_changes(before.surveys, (area, was, now) => {
      before.has_duty(tx.user_id, area, :mapper) or (is_admin and was is none and now == Survey {})
    })

    tx.guard_rule("only an area's mappers change its map", drawn_by_mapper)

    usable = surveys.all_changes(before.surveys, (_, _, now) => {
      now is some(survey) and survey.flaw() is none
    })

    tx.guard_rule("a saved map has no flaws", usable)
  }
}
