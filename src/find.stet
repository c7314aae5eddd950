// A door that a courier found, and the place that it stands for.
import json { Json }
import ./atlas { Atlas }
import ./directions { Directions }
import ./geometry { Point, Side, length_of }
import ./legacy
import ./names { Slug }
import ./network { Stretch }
import ./nudge { DrawnLane, Ends }
import ./route { Planner, Route }
import ./saved { ListedPlace, Sheet }
import ./story { Place }
import ./survey { Survey }

const margin = 5  // metres each way from the spot

// `metres` and `side` are for the courier, who entered the lane by the junction `from`.
pub data Report is Json { lane: Text, from: Text, metres: Int, side: Side }

// `metres` and `side` are for someone who goes forward along the lane as it was drawn then, with
// this `shape` and these `ends`. `came_forward` says whether its courier did. That and the ends are
// none if it's from before the nudges upgrade.
pub data Find {
  stretch: Stretch,
  metres: Int,
  side: Side,
  shape: List<Point>,
  ends: Ends? = none,
  came_forward: Bool? = none,
}

fn Find.drawn_lane(self) -> DrawnLane {
  // The claims below use this too, so it needs its own.
  claim result.id == @stretch.lane and result.shape == @shape and result.ends == @ends

  DrawnLane { id: @stretch.lane, shape: @shape, ends: @ends }
}

// Its lane has at most been nudged, and still reaches its place.
spec fn Find.is_current(self, survey: Survey) -> Bool {
  @drawn_lane().is_unmoved_or_nudged(survey)
    and survey.length(@stretch.lane) > 0
    and -5 < @spot(survey.length(@stretch.lane)) < survey.length(@stretch.lane) + 5
}

// The directions can be followed to its lane, and have the door on its side for whoever follows
// them.
spec fn Find.is_reached_by(self, survey: Survey, given: Directions) -> Bool {
  given.can_be_followed(survey, @stretch.lane) and given.faces_rightly(survey, @side)
}

// Returns none if the report isn't of a spot on this map.
pub fn Find.of(survey: Survey, report: Report) -> Find? {
  claim (result is not none)
    == (survey.lanes.get(report.lane) is some(lane)
      and (report.from == lane.from or report.from == lane.to)
      and 0 < report.metres < survey.length(report.lane))

  // The spot and the side are the courier's, whichever end he came from.
  claim if result is some(find) {
    is_forward = survey.lanes.get(report.lane)?.from == report.from
    find.stretch.lane == report.lane
      and find.is_current(survey)
      and survey.draws(report.lane, find.shape)
      and find.ends == Ends.of(survey, report.lane)
      and (find.side == report.side) == is_forward
      and report.metres
        == if is_forward { find.metres } else { survey.length(report.lane) - find.metres }
  }

  // The place has all of the lane that's within 5 m of the spot, and nothing else.
  claim if result is some(find) {
    every mark: Int {
      (find.stretch.from_metres <= mark <= find.stretch.to_metres)
        == (0 <= mark <= survey.length(report.lane) and -5 <= mark - find.metres <= 5)
    }
  }

  id = try Slug.of(report.lane)
  lane = try survey.lanes.get(id)
  length = survey.length(id)
  if report.from != lane.from and report.from != lane.to { return none }
  if not 0 < report.metres < length { return none }

  is_forward = report.from == lane.from
  metres = if is_forward { report.metres } else { length - report.metres }
  Find {
    stretch: around(id, length, metres),
    metres,
    side: report.side.facing(is_forward),
    shape: survey.shape(id),
    ends: Ends.of(survey, id),
    came_forward: is_forward,
  }
}

fn around(lane: Slug, length: Int, spot: Int) -> Stretch {
  Stretch { lane, from_metres: max(spot - margin, 0), to_metres: min(spot + margin, length) }
}

// How far the spot is from the lane's `from`, now that the lane has this length. A nudge changes
// nothing on the ground, so it's still as far from the courier's end as he said.
fn Find.spot(self, length: Int) -> Int {
  if @came_forward == false { @spot_from_far_end(length) } else { @metres }
}

fn Find.spot_from_far_end(self, length: Int) -> Int { length - (length_of(@shape) - @metres) }

// Returns none if it's out of date.
fn Find.stretch_today(self, survey: Survey) -> Stretch? {
  claim (result is not none) == @is_current(survey)
  claim if result is some(today) {
    today.lane == @stretch.lane and @drawn_lane().stays_near(survey)
  }

  length = try @drawn_lane().length_today(survey)
  stretch = around(@stretch.lane, length, @spot(length))
  if stretch.from_metres >= stretch.to_metres { return none }
  if @came_forward is none {
    return legacy.reaching_both_spots(stretch, @spot_from_far_end(length))
  }

  stretch
}

// However the lane has been nudged, a find's place is all of it that's within 5 m of where the
// courier's distance ends, measured from the end that he came by.
pub proof fn nudges_keep_the_spot(then: Survey, report: Report, today: Survey, mark: Int) {
  claim if Find.of(then, report) is some(find) and find.stretch_today(today) is some(place) {
    length = today.length(report.lane)
    gone = if then.lanes.get(report.lane)?.from == report.from { mark } else { length - mark }
    (place.from_metres <= mark <= place.to_metres)
      == (0 <= mark <= length and -5 <= gone - report.metres <= 5)
  }
}

// Whether one of the places that her answers leave includes the spot, and allows its side. It
// mustn't be out of date.
fn Find.fits(self, atlas: Atlas, places: [Place]) -> Bool {
  // A nudge may have left the spot just past an end of its lane.
  length = atlas.survey.length(@stretch.lane)
  spot = @spot(length).clamp(0, length)
  places.any(place => {
    stretch = atlas.network.stretches[place.stretch]
    stretch.lane == @stretch.lane
      and stretch.from_metres <= spot <= stretch.to_metres
      and (place.side is none or place.side == @side)
  })
}

// A find that she has neither accepted nor rejected.
pub data Waiting { id: Text, courier: Text, find: Find }

// It has no directions while it's out of date.
pub data ListedFind { id: Text, stretch: Stretch, directions: Directions?, fits_answers: Bool }
pub ListedFind is Json { writes_null = true }

// What she's shown. `places` has those that her answers leave today.
pub fn list(atlas: Atlas, finds: [Waiting], places: [Place]) -> List<ListedFind> {
  claim result.size == finds.size and every at, waiting in finds {
    result[at].id == waiting.id
      and result[at].stretch == (waiting.find.stretch_today(atlas.survey) else waiting.find.stretch)
      and (result[at].directions is not none) == waiting.find.is_current(atlas.survey)
      and if result[at].directions is some(given) {
        waiting.find.is_reached_by(atlas.survey, given)
      }
  }

  // Most addresses have none, and making a planner searches the whole map.
  if finds.is_empty() { return [] }
  planner = Planner(atlas.survey)
  finds.map(waiting => waiting.find.listed(waiting.id, atlas, planner, places))
}

fn Find.listed(self, id: Str, atlas: Atlas, planner: Planner, places: [Place]) -> ListedFind {
  stretch = @stretch_today(atlas.survey)
    else return ListedFind { id, stretch: @stretch, directions: none, fits_answers: false }

  ListedFind {
    id,
    stretch,
    directions: directions.describe(atlas, planner.route_to(atlas, stretch), stretch, @side),
    fits_answers: @fits(atlas, places),
  }
}

// A find that she has accepted, and the route that was last planned to it.
pub data Confirmation { find: Find, route: Route }

// Returns none if the find is out of date.
pub fn Confirmation.of(atlas: Atlas, find: Find) -> Confirmation? {
  claim (result is not none) == find.is_current(atlas.survey)
  claim if result is some(confirmed) { confirmed.find == find }

  stretch = try find.stretch_today(atlas.survey)
  Confirmation { find, route: Planner(atlas.survey).route_to(atlas, stretch) }
}

// It reads as one saved place that relies on no landmark or count.
pub fn Confirmation.sheet(self, atlas: Atlas) -> Sheet {
  claim result.status is :certain and result.is_confirmed
  claim result.places.size == 1
    and result.places[0].stretch == (@find.stretch_today(atlas.survey) else @find.stretch)
  claim result.doubted_landmarks.is_empty()
    and not result.has_moved_landmarks
    and not result.has_changed_turnings

  // This holds whatever has happened to the map since the door was found.
  claim result.is_out_of_date == not @find.is_current(atlas.survey)
  claim match result.places[0].directions {
    some(given) => not result.is_out_of_date and @find.is_reached_by(atlas.survey, given)
    none => result.is_out_of_date
  }

  place = match @find.stretch_today(atlas.survey) {
    some(stretch) => ListedPlace.reached(atlas, Planner(atlas.survey), @route, stretch, @find.side)
    none => ListedPlace.out_of_date(@find.stretch)
  }

  Sheet {
    status: :certain,
    is_confirmed: true,
    is_out_of_date: place.directions is none,
    doubted_landmarks: [],
    has_moved_landmarks: false,
    has_changed_turnings: false,
    places: [place],
  }
}
