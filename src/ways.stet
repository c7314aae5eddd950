// The ways that a count of turnings was given for, and whether the map has changed under them.
import ./history { Edition, Part }
import ./survey { Survey }

// The lanes and junctions on some ways, in one edition of the map.
pub data Ways { edition: Edition = 0, parts: Set<Part> = Set() }

pub fn Ways.have_changed(self, survey: Survey) -> Bool {
  @parts.any(
    part => not is_on_map(survey, part) or survey.history.has_relinked(part, since: @edition)
  )
}

fn is_on_map(survey: Survey, part: Part) -> Bool {
  match part {
    :lane(id) => survey.lanes.has(id)
    :junction(id) => survey.junctions.has(id)
  }
}

// What one answer did to the ways that fit. Only the difference is stored, since they can cover the
// whole map, and she may give 20 turns after each landmark.
pub data Shift { edition: Edition, added: List<Part>, dropped: List<Part> }

pub fn Ways.shift_to(self, later: Ways) -> Shift {
  Shift {
    edition: later.edition,
    added: later.parts.difference(@parts).keys(),
    dropped: @parts.difference(later.parts).keys(),
  }
}

pub fn Ways.apply(edit self, shift: Shift) {
  @edition = shift.edition
  @parts.extend(shift.added)
  for part in shift.dropped { _ = @parts.swap_remove(part) }
}

test "a shift turns the earlier ways into the later" (earlier: List<u8>, later: List<u8>) {
  var ways = Ways { edition: 1, parts: Set.of(earlier.map(n => Part.lane("l{n % 8}"))) }
  goal = Ways { edition: 2, parts: Set.of(later.map(n => Part.lane("l{n % 8}"))) }
  ways.apply(ways.shift_to(goal))
  expect ways == goal
}
