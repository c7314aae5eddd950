// A door that a courier found, and the place that it stands for.
import json { Json }
import ./atlas { Atlas }
import ./directions { Directions }
import ./geometry { Point, Side }
import ./names { Slug }
import ./network { Stretch }
import ./route { Planner, Route }
import ./saved { Saved, SavedPlace, Sheet }
import ./story { Place }
import ./survey { Survey }

const margin = 5  // metres each way from the spot

// `metres` and `side` are for the courier, who entered the lane by the junction `from`.
pub data Report is Json { lane: Text, from: Text, metres: Int, side: Side }

// `metres` and `side` are for someone who goes forward along the lane. `shape` is the lane as it
// was drawn then. If that changes, the spot may be somewhere else.
pub data Find { stretch: Stretch, metres: Int, side: Side, shape: List<Point> }

spec fn Find.is_current(self, survey: Survey) -> Bool { survey.draws(@stretch.lane, @shape) }

// The directions can be followed to its lane, and have the door on its side for whoever follows
// them.
spec fn Find.is_reached_by(self, survey: Survey, given: Directions) -> Bool {
  given.can_be_followed(survey, @stretch.lane) and given.faces_rightly(survey, @side)
}

// Returns none if the report isn't of a spot on this map.
pub fn Find.of(survey: Survey, report: Report) -> Find? {
  claim (result is not none)
    == (survey.lanes.get(report.lane) is some(lane)
      and (report.from == lane.from or report.from == lane.to)
      and 0 < report.metres < survey.length(report.lane))

  // The spot and the side are the courier's, whichever end he came from.
  claim if result is some(find) {
    is_forward = survey.lanes.get(report.lane)?.from == report.from
    find.stretch.lane == report.lane
      and find.is_current(survey)
      and (find.side == report.side) == is_forward
      and report.metres
        == if is_forward { find.metres } else { survey.length(report.lane) - find.metres }
  }

  // The place has all of the lane that's within 5 m of the spot, and nothing else.
  claim if result is some(find) {
    every mark: Int {
      (find.stretch.from_metres <= mark <= find.stretch.to_metres)
        == (0 <= mark <= survey.length(report.lane) and -5 <= mark - find.metres <= 5)
    }
  }

  id = try Slug.of(report.lane)
  lane = try survey.lanes.get(id)
  length = survey.length(id)
  if report.from != lane.from and report.from != lane.to { return none }
  if not 0 < report.metres < length { return none }

  is_forward = report.from == lane.from
  metres = if is_forward { report.metres } else { length - report.metres }
  Find {
    stretch: Stretch {
      lane: id,
      from_metres: max(metres - margin, 0),
      to_metres: min(metres + margin, length),
    },
    metres,
    side: report.side.facing(is_forward),
    shape: survey.shape(id),
  }
}

// Returns none if it's out of date.
fn Find.route(self, atlas: Atlas, planner: Planner) -> Route? {
  if not atlas.survey.has_shape(@stretch.lane, @shape) { return none }
  planner.route_to(atlas, @stretch)
}

// Whether one of the places that her answers leave includes the spot, and allows its side.
fn Find.fits(self, atlas: Atlas, places: [Place]) -> Bool {
  atlas.survey.has_shape(@stretch.lane, @shape) and places.any(place => {
    stretch = atlas.network.stretches[place.stretch]
    stretch.lane == @stretch.lane
      and stretch.from_metres <= @metres <= stretch.to_metres
      and (place.side is none or place.side == @side)
  })
}

// A find that she has neither accepted nor rejected.
pub data Waiting { id: Text, courier: Text, find: Find }

// It has no directions while it's out of date.
pub data ListedFind { id: Text, stretch: Stretch, directions: Directions?, fits_answers: Bool }
pub ListedFind is Json { writes_null = true }

// What she's shown. `places` has those that her answers leave today.
pub fn list(atlas: Atlas, finds: [Waiting], places: [Place]) -> List<ListedFind> {
  claim result.size == finds.size and every at, waiting in finds {
    result[at].id == waiting.id
      and result[at].stretch == waiting.find.stretch
      and (result[at].directions is not none) == waiting.find.is_current(atlas.survey)
      and if result[at].directions is some(given) {
        waiting.find.is_reached_by(atlas.survey, given)
      }
  }

  // Most addresses have none, and making a planner searches the whole map.
  if finds.is_empty() { return [] }
  planner = Planner(atlas.survey)
  finds.map(waiting => waiting.find.listed(waiting.id, atlas, planner, places))
}

fn Find.listed(self, id: Str, atlas: Atlas, planner: Planner, places: [Place]) -> ListedFind {
  ListedFind {
    id,
    stretch: @stretch,
    directions: @route(atlas, planner).map(way => directions.describe(atlas, way, @stretch, @side)),
    fits_answers: @fits(atlas, places),
  }
}

// A find that she has accepted, and the route that was last planned to it.
pub data Confirmation { find: Find, route: Route }

// Returns none if the find is out of date.
pub fn Confirmation.of(atlas: Atlas, find: Find) -> Confirmation? {
  claim (result is not none) == find.is_current(atlas.survey)
  claim if result is some(confirmed) { confirmed.find == find }

  Confirmation { find, route: try find.route(atlas, Planner(atlas.survey)) }
}

// It reads as one saved place that relies on no landmark or count.
pub fn Confirmation.sheet(self, atlas: Atlas) -> Sheet {
  claim result.status is :certain and result.is_confirmed
  claim result.places.size == 1 and result.places[0].stretch == @find.stretch
  claim result.doubted_landmarks.is_empty()
    and not result.has_moved_landmarks
    and not result.has_changed_turnings

  // This holds whatever has happened to the map since the door was found.
  claim result.is_out_of_date == not @find.is_current(atlas.survey)
  claim match result.places[0].directions {
    some(given) => not result.is_out_of_date and @find.is_reached_by(atlas.survey, given)
    none => result.is_out_of_date
  }

  Find { stretch, side, shape, .. } = @find
  saved = Saved { places: [SavedPlace { stretch, side, shape, route: @route }], relied_on: [] }
  Sheet { ..saved.sheet(atlas), is_confirmed: true }
}
