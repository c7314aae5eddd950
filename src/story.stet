// What a customer has said about her way home, and the places that it leaves.
import ./atlas { Atlas }
import ./geometry { Side, Turn }
import ./history { Revision }
import ./legacy
import ./names { Name, Slug }
import ./network { Clue, Door, Fit, GivenTurn }
import ./survey { Survey }
import ./ways { Shift, Ways }

pub const max_turnings = 20
pub type Turnings = Int where 0 <= it <= max_turnings

// A name that she gave, and the landmarks that it could have meant in that revision of the map.
// One from before the landmark-ids upgrade has no landmarks.
pub data Named { name: Name, landmarks: List<Slug>, revision: Revision = legacy.assumed_revision }

pub fn Named.of(atlas: Atlas, name: Name) -> Named {
  Named { name, landmarks: atlas.landmarks_called(name), revision: atlas.revision() }
}

// A question about whether she passes a landmark. `title` is how it described that one, and
// `landmarks` has each one that had just that title, since she can't tell those apart. One from
// before the landmark-ids upgrade has only a name.
pub data Asked { title: Text, landmarks: List<Slug>?, revision: Revision = legacy.assumed_revision }

pub fn Asked.about(atlas: Atlas, id: Str) -> Asked {
  title = atlas.landmark(id).title()
  landmarks = atlas.survey.landmarks.filter_map((other, landmark) => if landmark.title() == title {
    copy other
  } else {
    none
  })

  Asked { title, landmarks, revision: atlas.revision() }
}

// The landmarks on today's map that her answer is known to be about.
fn Asked.subjects(self, atlas: Atlas) -> List<Slug> {
  claim every id in result { atlas.still_has(id, since: @revision) }

  @described(atlas).filter(id => atlas.still_has(id, since: @revision))
}

fn Asked.described(self, atlas: Atlas) -> List<Slug> {
  ids = @landmarks else return legacy.landmarks_asked_about(atlas.survey, @title)
  ids.filter(id => atlas.survey.landmarks.get(id)?.title() == @title)
}

// The landmark that a count or a turn is about, by the position of the answer that named it, what
// that did to the ways from there, and the map's revision then.
pub data Trace { named_at: Size, shift: Shift, revision: Revision = legacy.assumed_revision }

// Whether her door is on a footpath, and the map's revision when she said so.
pub data Footpath { is_on_one: Bool?, revision: Revision }

fn Footpath.summary(self) -> Text {
  match @is_on_one {
    some(true) => "on a footpath"
    some(false) => "not on a footpath"
    none => "unsure about the footpath"
  }
}

// Sides and turns are stored for the way home, and none means that she's unsure.
pub type Answer =
  | passes(Named)  // The side that follows is about this landmark.
  | side(Side?)
  | misses(Asked)
  | unsure_of(Asked)
  | nothing_else
  | door(Side?)
  | counted(Turnings?, Trace)  // This replaces any earlier count and turns after its landmark.
  | turned(Turn?, Trace)
  | footpath(Footpath)

pub fn Answer.summary(self, earlier: [Answer]) -> Text {
  match self {
    :passes(named) => "passes {named.name}"
    :side(side) => "its side, going home: {side?.name else "unsure"}"
    :counted(count, _) => {
      said: Text = if count is some(known) { "{known}" } else { "unsure" }
      "turnings after {@earlier_landmark(earlier) else "it"}: {said}"
    }
    :turned(turn, _) => {
      after: Text = if @earlier_landmark(earlier) is some(name) { " after {name}" } else { "" }
      "at the next turning{after}, going home: {turn?.name else "unsure"}"
    }
    :misses(asked) => "doesn't pass {asked.title}"
    :unsure_of(asked) => "unsure about {asked.title}"
    :footpath(footpath) => footpath.summary()
    :nothing_else => "knows no other landmark"
    :door(side) => "the door's side, going home: {side?.name else "unsure"}"
  }
}

// The name of the landmark that it's about, if she has named another since.
fn Answer.earlier_landmark(self, earlier: [Answer]) -> Text? {
  if self is :counted(_, trace) | :turned(_, trace)
      and earlier[trace.named_at..] is [:passes(named), ..]
      and earlier[trace.named_at + 1..].any(answer => answer is :passes(_)) {
    named.name
  } else {
    none
  }
}

// In this and in Story, the outer none means that she hasn't been asked.
pub data Sighting {
  named_at: Size,  // the position of the answer that named it
  name: Name,
  meant: List<Slug>,   // what the name could have meant when she gave it
  revision: Revision,  // the map's, when she gave it
  side: Side?? = none,
  turnings: Turnings?? = none,
  turns: List<GivenTurn?> = [],
  ways: Ways = Ways {},  // those that fitted when she gave the count, or the latest turn
  is_recounted: Bool = false,
}

pub data Story {
  sightings: List<Sighting> = [],
  missed: List<Asked> = [],
  unsure_of: List<Asked> = [],
  footpath: Footpath? = none,
  has_nothing_else: Bool = false,
  door: Side?? = none,
}

pub fn Story.of(answers: [Answer]) -> Story {
  var story = Story {}
  for at, answer in answers {
    match answer {
      :passes(named) => story.sightings.push(Sighting {
        named_at: at,
        name: named.name,
        meant: named.landmarks,
        revision: named.revision,
      })
      :side(side) => story.latest().side = some(side)
      :misses(asked) => story.missed.push(asked)
      :unsure_of(asked) => story.unsure_of.push(asked)
      :footpath(footpath) => story.footpath = footpath
      :nothing_else => story.has_nothing_else = true
      :door(side) => story.door = some(side)
      :counted(count, trace) => {
        edit sighting = story.sighting(trace.named_at)
        sighting.is_recounted = sighting.turnings is not none
        sighting.turnings = some(count)
        sighting.turns.clear()
        sighting.ways.apply(trace.shift)
      }
      :turned(turn, trace) => {
        edit sighting = story.sighting(trace.named_at)
        sighting.turns.push(GivenTurn.of(turn, trace.revision))
        sighting.ways.apply(trace.shift)
      }
    }
  }

  story
}

fn Story.latest(self) -> edit Sighting {
  @sightings.last() else panic("she's only asked about a landmark once she has named it")
}

fn Story.sighting(self, named_at: Size) -> edit Sighting {
  @sightings.first_where(it => it.named_at == named_at)
    else panic("taking back a name takes back the later answers")
}

// The landmarks that she has already denied passing, or been unsure of.
pub fn Story.asked_about(self, atlas: Atlas) -> Set<Slug> {
  Set.of((@missed + @unsure_of).flat_map(asked => asked.subjects(atlas)))
}

// Returns none if the sighting has to be set aside, because a landmark that she may have meant is
// doubted, or has been removed or renamed. Dropping just that one would send her to a look-alike.
pub fn Sighting.landmarks(self, atlas: Atlas) -> List<Slug>? {
  claim if result is not none {
    every id in @meant { atlas.still_has(id, since: @revision) }
  }

  landmarks = atlas.landmarks_called(@name)
  lasting = landmarks.filter(id => atlas.still_has(id, since: @revision))
  if lasting.is_empty() or landmarks.any(id => atlas.doubts(id)) { return none }
  if @meant == lasting or Set.of(lasting).has_all(Set.of(@meant)) { landmarks } else { none }
}

// Whether her count and turns may no longer be true.
pub fn Sighting.is_stale(self, atlas: Atlas) -> Bool { @ways.have_changed(atlas.survey) }

// Returns none if it's set aside.
fn Sighting.clue(self, atlas: Atlas, door: Side?) -> Clue? {
  // A stale count and its turns rule nothing out, and the rest of what she said stands.
  claim if result is some(clue) {
    clue.side == (@side else none)
      and clue.door == door
      and if @is_stale(atlas) {
        clue.turnings is none and clue.turns.is_empty()
      } else {
        clue.turnings == (@turnings else none) and clue.turns == @turns
      }
  }

  clue = Clue { landmarks: try @landmarks(atlas), side: @side else none, door }
  if @is_stale(atlas) {
    clue
  } else {
    Clue { ..clue, turnings: @turnings else none, turns: @turns }
  }
}

// Records the ways that fit today, once this is her count and these are her turns. What she has
// said of other landmarks doesn't narrow them, since that may stop counting.
pub fn Sighting.trace(self, atlas: Atlas, count: Turnings?, take turns: List<GivenTurn?>) -> Trace {
  var ways = Ways { edition: atlas.edition() }
  if count is some(turnings) {
    landmarks = @landmarks(atlas) else panic("she isn't asked about a landmark that's set aside")
    ways.parts =
      atlas.network.parts_on_ways(Clue { landmarks, side: @side else none, turnings, turns })
  }

  Trace { named_at: @named_at, shift: @ways.shift_to(ways), revision: atlas.revision() }
}

// A stretch that fits. `side` is for someone who goes forward along its lane, or none if both fit.
pub data Place { stretch: Size, side: Side? }

pub data Findings {
  places: List<Place>,
  clues: List<Clue>,      // from the sightings that could be used
  relied_on: List<Slug>,  // the landmarks that those name, and the ones that she doesn't pass
  set_aside: List<Name>,  // the names in the other sightings
  gates: List<Slug>,      // the landmarks that she'd pass just before one of the places
  counted_on: Ways,       // those of each count that's in a clue
}

pub fn Story.findings(self, atlas: Atlas) -> Findings {
  Evidence { clues, set_aside, counted_on } = take @evidence(atlas)
  missed = @missed_landmarks(atlas)
  fits = clues.map(clue => atlas.network.fit(clue, missed))
  places = @places(atlas, fits)
  Findings {
    gates: gates_before(atlas, places, fits),
    relied_on: landmarks_in(clues).union(missed).keys(),
    places,
    clues,
    set_aside,
    counted_on,
  }
}

// Her sightings, divided into those that can be used on today's map and those that can't.
data Evidence { clues: List<Clue> = [], set_aside: List<Name> = [], counted_on: Ways }

fn Story.evidence(self, atlas: Atlas) -> Evidence {
  var evidence = Evidence { counted_on: Ways { edition: atlas.edition() } }
  for sighting in @sightings {
    clue = sighting.clue(atlas, @door else none) else {
      evidence.set_aside.push(sighting.name)
      continue
    }

    if clue.turnings is not none { evidence.counted_on.parts.add_all(sighting.ways.parts) }
    evidence.clues.push(clue)
  }

  evidence
}

// The landmarks that she doesn't pass, apart from any that are doubted.
fn Story.missed_landmarks(self, atlas: Atlas) -> Set<Slug> {
  Set.of(@missed.flat_map(asked => asked.subjects(atlas)).filter(id => not atlas.doubts(id)))
}

fn Story.places(self, atlas: Atlas, fits: [Fit]) -> List<Place> {
  var allowed = fits.map(fit => atlas.network.doors(fit))
  if @footpath is some(footpath) { allowed.push(footpath.doors(atlas)) }
  places_left(atlas.network.stretches.size, allowed)
}

// Every clue leads to every place that's left, so one clue's gates are enough, and this takes the
// latest. Joining them all would repeat landmarks, and lose the order by which a question halves a
// lane.
fn gates_before(atlas: Atlas, places: [Place], fits: [Fit]) -> List<Slug> {
  latest = fits.last() else return []
  atlas.network.gates(latest, Set.of(places.map(place => place.stretch)))
}

fn landmarks_in(clues: [Clue]) -> Set<Slug> {
  var landmarks = Set<Slug>()
  for clue in clues { landmarks.extend(clue.landmarks) }

  landmarks
}

pub fn is_footpath(atlas: Atlas, stretch: Size) -> Bool {
  atlas.survey.lane(atlas.network.stretches[stretch].lane).kind is :footpath
}

// Her own lane may have been widened or narrowed since, so a lane has to be of the wrong kind both
// then and today.
fn Footpath.rules_out(self, survey: Survey, lane: Slug) -> Bool {
  is_on_one = @is_on_one else return false
  is_one_today = survey.lane(lane).kind is :footpath
  is_one_today != is_on_one
    and survey.history.was_footpath(lane, @revision, is_one_today) == (not is_on_one)
}

fn Footpath.doors(self, atlas: Atlas) -> Set<Door> {
  var doors = Set<Door>()
  for stretch in 0..atlas.network.stretches.size {
    if @rules_out(atlas.survey, atlas.network.stretches[stretch].lane) { continue }
    for side in Side.all { doors.add(Door { stretch, side }) }
  }

  doors
}

spec fn is_allowed(allowed: [Set<Door>], stretch: Size, side: Side) -> Bool {
  every doors in allowed { doors.has(Door { stretch, side }) }
}

// Each set has the doors that one thing she said allows.
fn places_left(stretch_count: Size, allowed: [Set<Door>]) -> List<Place> {
  claim every stretch in 0..stretch_count {
    result.any(place => place.stretch == stretch)
      == (is_allowed(allowed, stretch, :left) or is_allowed(allowed, stretch, :right))
  }

  // A side is given only if the other is ruled out.
  claim every place in result {
    (place.side != :right) == is_allowed(allowed, place.stretch, :left)
      and (place.side != :left) == is_allowed(allowed, place.stretch, :right)
  }

  // No stretch is listed twice, which would make one place look like several.
  claim every at in 1..result.size { result[at - 1].stretch < result[at].stretch }

  var places = List<Place>()
  for stretch in 0..stretch_count {
    fits_left = allowed.all(doors => doors.has(Door { stretch, side: :left }))
    fits_right = allowed.all(doors => doors.has(Door { stretch, side: :right }))
    match (fits_left, fits_right) {
      (true, true) => places.push(Place { stretch, side: none })
      (true, false) => places.push(Place { stretch, side: :left })
      (false, true) => places.push(Place { stretch, side: :right })
      (false, false) => {}
    }
  }

  places
}
