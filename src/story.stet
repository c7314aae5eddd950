// What a customer has said about her way home, and the places that it leaves.
import ./atlas { Atlas, name_key }
import ./geometry { Side, Turn }
import ./names { Name, Slug }
import ./network { Clue, Door }

pub const max_turnings = 20
pub type Turnings = Int where 0 <= it <= max_turnings

// Sides and turns are stored for the way home, and none means that she's unsure. Landmarks are
// stored by name, since she can't tell two with the same name apart.
pub type Answer =
  | passes(Name)  // The sides, turnings and turns that follow are about this landmark.
  | side(Side?)
  | turnings(Turnings?)
  | turn(Turn?)
  | misses(Name)
  | unsure_of(Name)
  | on_footpath(Bool?)
  | nothing_else
  | door(Side?)

pub fn Answer.summary(self) -> Text {
  match self {
    :passes(name) => "passes {name}"
    :side(side) => "its side, going home: {side?.name else "unsure"}"
    :turnings(count) => if count is some(known) {
      "turnings after it: {known}"
    } else {
      "turnings after it: unsure"
    }
    :turn(turn) => "at the next turning, going home: {turn?.name else "unsure"}"
    :misses(name) => "doesn't pass {name}"
    :unsure_of(name) => "unsure about {name}"
    :on_footpath(some(true)) => "on a footpath"
    :on_footpath(some(false)) => "not on a footpath"
    :on_footpath(none) => "unsure about the footpath"
    :nothing_else => "knows no other landmark"
    :door(side) => "the door's side, going home: {side?.name else "unsure"}"
  }
}

// In this and in Story, the outer none means that she hasn't been asked.
pub data Sighting {
  name: Name,
  side: Side?? = none,
  turnings: Turnings?? = none,
  turns: List<Turn?> = [],
}

pub data Story {
  sightings: List<Sighting> = [],
  missed: Set<Text> = Set(),     // the key of each name that she doesn't pass
  mentioned: Set<Text> = Set(),  // the key of every name so far
  on_footpath: Bool?? = none,
  has_nothing_else: Bool = false,
  door: Side?? = none,
}

pub fn Story.of(answers: [Answer]) -> Story {
  var story = Story {}
  for answer in answers {
    if answer is :passes(name) | :misses(name) | :unsure_of(name) {
      story.mentioned.add(name_key(name))
    }

    match answer {
      :passes(name) => story.sightings.push(Sighting { name })
      :side(side) => story.latest().side = some(side)
      :turnings(count) => story.latest().turnings = some(count)
      :turn(turn) => story.latest().turns.push(turn)
      :misses(name) => story.missed.add(name_key(name))
      :unsure_of(_) => {}
      :on_footpath(is_on_one) => story.on_footpath = some(is_on_one)
      :nothing_else => story.has_nothing_else = true
      :door(side) => story.door = some(side)
    }
  }

  story
}

fn Story.latest(self) -> edit Sighting {
  @sightings.last() else panic("she's only asked about a landmark once she has named it")
}

// Returns none if the sighting has to be set aside, because its landmark has left the map or may be
// a doubted one. Dropping just the doubted matches would send her to a look-alike.
pub fn Sighting.landmarks(self, atlas: Atlas) -> List<Slug>? {
  landmarks = atlas.landmarks_called(@name)
  if landmarks.is_empty() or landmarks.any(id => atlas.doubts(id)) { none } else { landmarks }
}

// A stretch that fits. `side` is for someone who goes forward along its lane, or none if both fit.
pub data Place { stretch: Size, side: Side? }

pub data Findings {
  places: List<Place>,
  clues: List<Clue>,      // from the sightings that could be used
  relied_on: List<Slug>,  // the landmarks that those name, and the ones that she doesn't pass
  set_aside: List<Name>,  // the names in the other sightings
  gates: List<Slug>,      // the landmarks that she'd pass just before one of the places
}

pub fn Story.findings(self, atlas: Atlas) -> Findings {
  clues = @sightings.filter_map(sighting => Clue {
    landmarks: try sighting.landmarks(atlas),
    side: sighting.side else none,
    turnings: sighting.turnings else none,
    turns: sighting.turns,
    door: @door else none,
  })

  var missed = Set<Slug>()
  for id, landmark in atlas.survey.landmarks {
    if not atlas.doubts(id) and @missed.has(name_key(landmark.name)) { missed.add(id) }
  }

  var allowed = List<Set<Door>>(), gates = List<(Slug, Size)>()
  for clue in clues {
    fit = atlas.network.fit(clue, missed)
    allowed.push(fit.doors)
    gates = fit.gates
  }

  if @on_footpath is some(some(is_on_one)) { allowed.push(doors_by_footpath(atlas, is_on_one)) }
  places = places_left(atlas.network.stretches.size, allowed)
  left = Set.of(places.map(place => place.stretch))
  var relied_on = Set<Slug>()
  for clue in clues { relied_on.extend(clue.landmarks) }

  Findings {
    places,
    relied_on: relied_on.union(missed).keys(),
    set_aside: @sightings.filter(it => it.landmarks(atlas) is none).map(it => copy it.name),
    clues,
    gates: gates.filter_map(((id, stretch)) => if left.has(stretch) { copy id } else { none }),
  }
}

pub fn is_footpath(atlas: Atlas, stretch: Size) -> Bool {
  atlas.survey.lane(atlas.network.stretches[stretch].lane).kind is :footpath
}

fn doors_by_footpath(atlas: Atlas, is_on_one: Bool) -> Set<Door> {
  var doors = Set<Door>()
  for stretch in 0..atlas.network.stretches.size {
    if is_footpath(atlas, stretch) != is_on_one { continue }
    for side in Side.all { doors.add(Door { stretch, side }) }
  }

  doors
}

spec fn is_allowed(allowed: [Set<Door>], stretch: Size, side: Side) -> Bool {
  every doors in allowed { doors.has(Door { stretch, side }) }
}

// Each set has the doors that one thing she said allows.
fn places_left(stretch_count: Size, allowed: [Set<Door>]) -> List<Place> {
  claim every stretch in 0..stretch_count {
    result.any(place => place.stretch == stretch)
      == (is_allowed(allowed, stretch, :left) or is_allowed(allowed, stretch, :right))
  }

  var places = List<Place>()
  for stretch in 0..stretch_count {
    fits_left = allowed.all(doors => doors.has(Door { stretch, side: :left }))
    fits_right = allowed.all(doors => doors.has(Door { stretch, side: :right }))
    match (fits_left, fits_right) {
      (true, true) => places.push(Place { stretch, side: none })
      (true, false) => places.push(Place { stretch, side: :left })
      (false, true) => places.push(Place { stretch, side: :right })
      (false, false) => {}
    }
  }

  places
}
