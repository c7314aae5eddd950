// The places and routes that an address was saved with, and how they read on today's map.
import json { Json }
import ./atlas { Atlas }
import ./directions { Directions }
import ./geometry { Point, Side, length_of }
import ./history { Revision }
import ./legacy
import ./names { Slug }
import ./network { Stretch }
import ./nudge { DrawnLane, Ends }
import ./route { Planner, Route }
import ./story { Findings, Place }
import ./survey { Siting, Survey }
import ./ways { Ways }

// No place is ever left out, so an address that has more than this isn't saved.
pub const max_places = 50

// `stretch`, `shape` and `ends` are for the lane as it was drawn then. A place from before the
// nudges upgrade has no `ends`.
pub data SavedPlace {
  stretch: Stretch,
  side: Side?,
  shape: List<Point>,
  route: Route,
  ends: Ends? = none,
}

fn SavedPlace.drawn_lane(self) -> DrawnLane {
  // The claims below use this too, so it needs its own.
  claim result.id == @stretch.lane and result.shape == @shape and result.ends == @ends

  DrawnLane { id: @stretch.lane, shape: @shape, ends: @ends }
}

// Its lane has at most been nudged, and still reaches it.
spec fn SavedPlace.is_current(self, survey: Survey) -> Bool {
  @drawn_lane().is_unmoved_or_nudged(survey) and @stretch.from_metres < survey.length(@stretch.lane)
}

// A stretch ends at a landmark or a junction. A nudge leaves a landmark as far from the lane's
// `from` as it was, but the lane's `to` may come nearer or go further. Returns none if it's out of
// date.
fn SavedPlace.stretch_today(self, survey: Survey) -> Stretch? {
  claim (result is not none) == @is_current(survey)

  // It has every mark of today's lane that it had, and any that the lane has gained beyond its end.
  claim if result is some(today) {
    today.lane == @stretch.lane and every mark: Int {
      (today.from_metres <= mark <= today.to_metres)
        == (@stretch.from_metres <= mark <= survey.length(today.lane)
          and (mark <= @stretch.to_metres or @stretch.to_metres == length_of(@shape)))
    }
  }

  length = try @drawn_lane().length_today(survey)
  if @stretch.from_metres >= length { return none }

  reached_end = @stretch.to_metres == length_of(@shape)
  Stretch {
    ..@stretch,
    to_metres: if reached_end { length } else { min(@stretch.to_metres, length) },
  }
}

// `sitings` has where each landmark in `relied_on` was drawn in that `revision` of the map, and
// `counted_on` the ways that her counts were for. They're empty if it's from before the
// moved-landmarks upgrade and the stale-counts upgrade, respectively.
pub data Saved {
  places: List<SavedPlace>,
  relied_on: List<Slug>,
  sitings: Map<Slug, Siting> = Map(),
  counted_on: Ways = Ways {},
  revision: Revision = legacy.assumed_revision,
}

pub type Unsavable = nothing_fits | too_many_places

pub fn Saved.of(atlas: Atlas, findings: Findings) -> Saved {
  claim succeeds == (1 <= findings.places.size <= 50)
  claim if succeeds {
    result.places.size == findings.places.size and every at, place in findings.places {
      result.places[at].stretch == atlas.network.stretches[place.stretch]
        and result.places[at].side == place.side
    }
  }

  // A nudge is measured from today's map.
  claim if succeeds {
    every place in result.places {
      atlas.survey.draws(place.stretch.lane, place.shape)
        and place.ends == Ends.of(atlas.survey, place.stretch.lane)
    }
  }

  if findings.places.is_empty() { fail Unsavable.nothing_fits }
  if findings.places.size > max_places { fail Unsavable.too_many_places }

  planner = Planner(atlas.survey)
  Saved {
    places: findings.places.map(place => save_place(atlas, planner, place)),
    relied_on: findings.relied_on,
    sitings: Map.of(findings.relied_on, id => {
      (copy id, atlas.survey.siting(id) else panic("the findings come from the same map"))
    }),
    counted_on: findings.counted_on,
    revision: atlas.revision(),
  }
}

fn save_place(atlas: Atlas, planner: Planner, place: Place) -> SavedPlace {
  stretch = atlas.network.stretches[place.stretch]
  SavedPlace {
    stretch,
    side: place.side,
    shape: atlas.survey.shape(stretch.lane),
    route: planner.route_to(atlas, stretch),
    ends: Ends.of(atlas.survey, stretch.lane),
  }
}

pub type Status = certain | uncertain

pub data ListedPlace { stretch: Stretch, directions: Directions? }
pub ListedPlace is Json { writes_null = true }

// A place that's out of date has no directions, and keeps the stretch that it had at first.
pub fn ListedPlace.out_of_date(stretch: Stretch) -> ListedPlace {
  ListedPlace { stretch, directions: none }
}

// A place with directions, by its saved route if that can still be followed.
pub fn ListedPlace.reached(
  atlas: Atlas,
  planner: Planner,
  saved: Route,
  stretch: Stretch,
  side: Side?,
) -> ListedPlace {
  route = planner.keep_or_replan(atlas, saved, stretch)
  ListedPlace { stretch, directions: directions.describe(atlas, route, stretch, side) }
}

// `doubted_landmarks` names those that the places were found by, and that have been doubted since.
// `has_moved_landmarks` says that a mapper has moved or removed one, so the places may be wrong.
// `has_changed_turnings` says that a count that they were found by has gone stale.
pub data Sheet is Json {
  status: Status,
  is_confirmed: Bool,
  is_out_of_date: Bool,
  doubted_landmarks: List<Text>,
  has_moved_landmarks: Bool,
  has_changed_turnings: Bool,
  places: List<ListedPlace>,
}

// What a courier is given.
pub fn Saved.sheet(self, atlas: Atlas) -> Sheet {
  claim (result.status is :certain) == (@places.size == 1) and not result.is_confirmed
  claim result.places.size == @places.size and every at, place in @places {
    result.places[at].stretch == (place.stretch_today(atlas.survey) else place.stretch)
  }

  claim result.is_out_of_date == not every place in @places { place.is_current(atlas.survey) }

  // This holds whatever has happened to the map since they were saved.
  claim every place in result.places {
    if place.directions is some(given) { given.can_be_followed(atlas.survey, place.stretch.lane) }
  }

  claim every at, place in @places {
    (result.places[at].directions is not none) == place.is_current(atlas.survey)
  }

  // Nobody is sent to a lane that has a point over 10 m from where it was.
  claim every at, place in @places {
    if result.places[at].directions is not none { place.drawn_lane().stays_near(atlas.survey) }
  }

  claim every at, place in @places {
    if result.places[at].directions is some(given) { given.faces_rightly(atlas.survey, place.side) }
  }

  planner = Planner(atlas.survey)
  places = @places.map(place => list_place(atlas, planner, place))
  Sheet {
    status: if places.size == 1 { :certain } else { :uncertain },
    is_confirmed: false,
    is_out_of_date: places.any(place => place.directions is none),
    doubted_landmarks: @relied_on
      .filter(id => atlas.doubts(id) and atlas.still_has(id, since: @revision))
      .map(id => "{atlas.landmark(id).name}"),
    has_moved_landmarks: @sitings.any((id, then) => {
      atlas.survey.siting(id) != then or not atlas.still_has(id, since: @revision)
    }),
    has_changed_turnings: @counted_on.have_changed(atlas.survey),
    places,
  }
}

fn list_place(atlas: Atlas, planner: Planner, place: SavedPlace) -> ListedPlace {
  claim result.stretch == (place.stretch_today(atlas.survey) else place.stretch)
  claim (result.directions is not none) == place.is_current(atlas.survey)
  claim if result.directions is some(given) {
    given.can_be_followed(atlas.survey, place.stretch.lane)
      and given.faces_rightly(atlas.survey, place.side)
  }

  // The route that's described is the place's own, for as long as that can be followed.
  claim before directions.describe(_, described, _, _) {
    if place.route.leads_to(atlas.survey, place.stretch.lane)
        and place.route.stops_rightly(atlas.survey) {
      described == place.route
    }
  }

  stretch = place.stretch_today(atlas.survey) else return ListedPlace.out_of_date(place.stretch)
  ListedPlace.reached(atlas, planner, place.route, stretch, place.side)
}
