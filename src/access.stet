// Who may do what. Handlers don't test the caller themselves.
import error
import ./state { Duty, State }

// Fails unless the area exists and the member has this duty in it.
pub fn permit(state: State, member: Str, area: Str, duty: Duty) {
  claim succeeds == (state.areas.has(area) and state.has_duty(member, area, duty))

  if not state.areas.has(area) { fail error.not_found() }
  if not state.has_duty(member, area, duty) {
    fail error.forbidden("You aren't a {duty} in this area.", code: "not_{duty}")
  }
}
