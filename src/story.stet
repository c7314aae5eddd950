// What a customer has said about her way home, and the places that it leaves.
import ./atlas { Atlas }
import ./geometry { Side, Turn }
import ./names { Name, Slug }
import ./network { Clue, Door }

pub const max_turnings = 20
pub type Turnings = Int where 0 <= it <= max_turnings

// A name that she gave, and the landmarks that it could have meant then. The first release didn't
// keep those.
pub data Named { name: Name, landmarks: List<Slug> }

pub fn Named.of(atlas: Atlas, name: Name) -> Named {
  Named { name, landmarks: atlas.landmarks_called(name) }
}

// A question about whether she passes a landmark. `title` is how it described that one, and
// `landmarks` has each one that had just that title, since she can't tell those apart. The first
// release kept only the name, and no landmarks.
pub data Asked { title: Text, landmarks: List<Slug>? }

pub fn Asked.about(atlas: Atlas, id: Str) -> Asked {
  title = atlas.landmark(id).title()
  landmarks = atlas.survey.landmarks.filter_map((other, landmark) => if landmark.title() == title {
    copy other
  } else {
    none
  })

  Asked { title, landmarks }
}

// The landmarks on today's map that her answer is known to be about.
fn Asked.subjects(self, atlas: Atlas) -> List<Slug> {
  if @landmarks is some(ids) {
    return ids.filter(id => atlas.survey.landmarks.get(id)?.title() == @title)
  }

  named = atlas.survey.landmarks.filter_map((id, landmark) => if landmark.name == @title {
    copy id
  } else {
    none
  })

  if named.size == 1 { named } else { [] }
}

// Sides and turns are stored for the way home, and none means that she's unsure.
pub type Answer =
  | passes(Named)  // The sides, turnings and turns that follow are about this landmark.
  | side(Side?)
  | turnings(Turnings?)
  | turn(Turn?)
  | misses(Asked)
  | unsure_of(Asked)
  | on_footpath(Bool?)
  | nothing_else
  | door(Side?)

pub fn Answer.summary(self) -> Text {
  match self {
    :passes(named) => "passes {named.name}"
    :side(side) => "its side, going home: {side?.name else "unsure"}"
    :turnings(count) => if count is some(known) {
      "turnings after it: {known}"
    } else {
      "turnings after it: unsure"
    }
    :turn(turn) => "at the next turning, going home: {turn?.name else "unsure"}"
    :misses(asked) => "doesn't pass {asked.title}"
    :unsure_of(asked) => "unsure about {asked.title}"
    :on_footpath(some(true)) => "on a footpath"
    :on_footpath(some(false)) => "not on a footpath"
    :on_footpath(none) => "unsure about the footpath"
    :nothing_else => "knows no other landmark"
    :door(side) => "the door's side, going home: {side?.name else "unsure"}"
  }
}

// In this and in Story, the outer none means that she hasn't been asked.
pub data Sighting {
  name: Name,
  meant: List<Slug>,  // what the name could have meant when she gave it
  side: Side?? = none,
  turnings: Turnings?? = none,
  turns: List<Turn?> = [],
}

pub data Story {
  sightings: List<Sighting> = [],
  missed: List<Asked> = [],
  unsure_of: List<Asked> = [],
  on_footpath: Bool?? = none,
  has_nothing_else: Bool = false,
  door: Side?? = none,
}

pub fn Story.of(answers: [Answer]) -> Story {
  var story = Story {}
  for answer in answers {
    match answer {
      :passes(named) => story.sightings.push(Sighting { name: named.name, meant: named.landmarks })
      :side(side) => story.latest().side = some(side)
      :turnings(count) => story.latest().turnings = some(count)
      :turn(turn) => story.latest().turns.push(turn)
      :misses(asked) => story.missed.push(asked)
      :unsure_of(asked) => story.unsure_of.push(asked)
      :on_footpath(is_on_one) => story.on_footpath = some(is_on_one)
      :nothing_else => story.has_nothing_else = true
      :door(side) => story.door = some(side)
    }
  }

  story
}

fn Story.latest(self) -> edit Sighting {
  @sightings.last() else panic("she's only asked about a landmark once she has named it")
}

// The landmarks that she has already denied passing, or been unsure of.
pub fn Story.asked_about(self, atlas: Atlas) -> Set<Slug> {
  Set.of((@missed + @unsure_of).flat_map(asked => asked.subjects(atlas)))
}

// Returns none if the sighting has to be set aside, because a landmark that she may have meant is
// doubted, or has been removed or renamed. Dropping just that one would send her to a look-alike.
pub fn Sighting.landmarks(self, atlas: Atlas) -> List<Slug>? {
  landmarks = atlas.landmarks_called(@name)
  if landmarks.is_empty() or landmarks.any(id => atlas.doubts(id)) { return none }
  if @meant == landmarks or Set.of(landmarks).has_all(Set.of(@meant)) { landmarks } else { none }
}

// A stretch that fits. `side` is for someone who goes forward along its lane, or none if both fit.
pub data Place { stretch: Size, side: Side? }

pub data Findings {
  places: List<Place>,
  clues: List<Clue>,      // from the sightings that could be used
  relied_on: List<Slug>,  // the landmarks that those name, and the ones that she doesn't pass
  set_aside: List<Name>,  // the names in the other sightings
  gates: List<Slug>,      // the landmarks that she'd pass just before one of the places
}

pub fn Story.findings(self, atlas: Atlas) -> Findings {
  clues = @sightings.filter_map(sighting => Clue {
    landmarks: try sighting.landmarks(atlas),
    side: sighting.side else none,
    turnings: sighting.turnings else none,
    turns: sighting.turns,
    door: @door else none,
  })

  missed =
    Set.of(@missed.flat_map(asked => asked.subjects(atlas)).filter(id => not atlas.doubts(id)))
  var allowed = List<Set<Door>>(), gates = List<(Slug, Size)>()
  for clue in clues {
    fit = atlas.network.fit(clue, missed)
    allowed.push(fit.doors)
    gates = fit.gates
  }

  if @on_footpath is some(some(is_on_one)) { allowed.push(doors_by_footpath(atlas, is_on_one)) }
  places = places_left(atlas.network.stretches.size, allowed)
  left = Set.of(places.map(place => place.stretch))
  var relied_on = Set<Slug>()
  for clue in clues { relied_on.extend(clue.landmarks) }

  Findings {
    places,
    relied_on: relied_on.union(missed).keys(),
    set_aside: @sightings.filter(it => it.landmarks(atlas) is none).map(it => copy it.name),
    clues,
    gates: gates.filter_map(((id, stretch)) => if left.has(stretch) { copy id } else { none }),
  }
}

pub fn is_footpath(atlas: Atlas, stretch: Size) -> Bool {
  atlas.survey.lane(atlas.network.stretches[stretch].lane).kind is :footpath
}

fn doors_by_footpath(atlas: Atlas, is_on_one: Bool) -> Set<Door> {
  var doors = Set<Door>()
  for stretch in 0..atlas.network.stretches.size {
    if is_footpath(atlas, stretch) != is_on_one { continue }
    for side in Side.all { doors.add(Door { stretch, side }) }
  }

  doors
}

spec fn is_allowed(allowed: [Set<Door>], stretch: Size, side: Side) -> Bool {
  every doors in allowed { doors.has(Door { stretch, side }) }
}

// Each set has the doors that one thing she said allows.
fn places_left(stretch_count: Size, allowed: [Set<Door>]) -> List<Place> {
  claim every stretch in 0..stretch_count {
    result.any(place => place.stretch == stretch)
      == (is_allowed(allowed, stretch, :left) or is_allowed(allowed, stretch, :right))
  }

  // A side is given only if the other is ruled out.
  claim every place in result {
    (place.side != :right) == is_allowed(allowed, place.stretch, :left)
      and (place.side != :left) == is_allowed(allowed, place.stretch, :right)
  }

  // No stretch is listed twice, which would make one place look like several.
  claim every at in 1..result.size { result[at - 1].stretch < result[at].stretch }

  var places = List<Place>()
  for stretch in 0..stretch_count {
    fits_left = allowed.all(doors => doors.has(Door { stretch, side: :left }))
    fits_right = allowed.all(doors => doors.has(Door { stretch, side: :right }))
    match (fits_left, fits_right) {
      (true, true) => places.push(Place { stretch, side: none })
      (true, false) => places.push(Place { stretch, side: :left })
      (false, true) => places.push(Place { stretch, side: :right })
      (false, false) => {}
    }
  }

  places
}
