// A courier who finds his way through a random town by the words of his directions. He never sees
// the survey, and fails the test if a sentence is untrue or could mean two things.
import ./directions { Directions }
import ./town { Feature, Home, Position, Town, Way, leftward, words_for }

const compass: List<Text> = [
  "east", "north-east", "north", "north-west", "west", "south-west", "south", "south-east",
]

// `gone` is how far he is along his way, and `unread` has the rest of the current step.
type Courier { way: Way, gone: Int = 0, is_riding: Bool = true, unread: List<Text> = [] }

pub fn deliver(town: Town, directions: Directions, home: Home) {
  first = directions.steps[0]
  road = town.street(first.lane) else panic("there's no such road")
  expect road.kind is :main_road and directions.main_road == road.name()

  var courier = Courier { way: Way { street: road, is_forward: road.points[0].id() == first.from } }
  var walked = directions.door_within_metres, stop: (Text, Int)? = none
  for at, step in directions.steps {
    courier.unread = step.text.trim_suffix(".").split_text(". ").map(it => "{it}")
    if courier.take_if("Stop the motorcycle here, and go on by foot") is not none {
      expect courier.is_riding
      courier.is_riding = false
      stop = (courier.way.end().id(), at)
    }

    if at == 0 { courier.start(town) } else { expect step.turn?.name == courier.turn(town) }
    courier.go()

    // He rides until the first footpath, and no further.
    expect courier.way.street.id == step.lane and (step.by is :motorcycle) == courier.is_riding
    expect (courier.way.street.kind is :footpath) == (stop?.1 == at)
      or stop is some((_, from)) and from < at
    if not courier.is_riding { walked += courier.gone }
    if at < directions.steps.size - 1 {
      expect courier.gone == courier.way.street.length() and courier.unread.is_empty()
    }
  }

  courier.arrive(directions, home)
  expect directions.motorcycle_stop.map(it => (copy it.junction, it.metres_on_foot))
    == stop.map(it => (copy it.0, walked))
  expect directions.motorcycle == match stop {
    some((_, after)) =>
      "A motorcycle must stop after step {after}. The door is up to {walked} m further, on foot."
    none => "A motorcycle can go all the way to the door."
  }
}

// If the next sentence begins with these words, reads it and returns the rest.
fn Courier.take_if(edit self, words: Str) -> Text? {
  rest = "{try (try @unread.first()).strip_prefix(words)}"
  _ = @unread.remove(0)
  rest
}

// How far along his way he'd see each landmark that words like "Kiosk on your left" describe. He
// can't go by a doubted one.
fn Courier.sightings(self, words: Str) -> List<Int> {
  @way.street.features
    .filter(it => not it.is_doubted())
    .filter(it => words == "{it.name} on your {@way.side_of(it.metres, it.stands_to)}")
    .map(it => @way.along(it.metres))
}

fn Courier.is_heading(self, point: Str) -> Bool {
  at = compass.find_where(it => it == point) else return false
  leftward(45.0 * F64(at), @way.entering()).abs() < 23.0
}

fn number(text: Str) -> Int { text.cut(' ').0.to_int() else panic("that isn't a number") }

fn is_called(corner: Position, words: Str) -> Bool {
  by_id = "the {corner.id()} junction"
  name = corner.name() else return words == by_id
  words == name or words == "{name} ({by_id})"
}

fn answers_to(feature: Feature, sign: Str) -> Bool {
  feature.name.contains(sign) or feature.nicknames.has(sign)
}

// He may come along any part of the road, so the words have to fit just one spot on all of it.
fn Courier.start(edit self, town: Town) {
  name = @way.street.name() else panic("a main road has a name")
  (road, parts) = ("Start on {name}", town.streets.filter(street => street.name() == name))
  if @take_if("{road} at ") is some(rest) {
    (place, some(point)) = rest.cut_text(", heading ") else panic("he isn't told which way")
    on_road = town.corners.filter(corner => town.exits(corner).any(way => parts.has(way.street)))
    fitting = on_road.filter(corner => is_called(corner, place))
    expect fitting == [@way.start()] and @is_heading(point)
    return
  }

  sentence = @take_if("{road} with ") else panic("he isn't told where to start")
  (landmark, some(distance)) = sentence.cut_text(", and go ") else panic("or how far to go")
  @gone = @way.street.length()
  expect @sightings(landmark).has(@gone - number(distance))
  sign = landmark.cut_text(" on your ").0
  alike =
    parts.flat_map(street => copy street.features).filter(feature => answers_to(feature, sign))
  expect alike.size == 1

  // No one point of the compass is true all along a road that bends.
  point = distance.cut_text(" m ").1
  expect if @way.street.points.size == 2 { @is_heading(point else "") } else { point is none }
}

// Takes the turn that he's told to, and returns its word.
fn Courier.turn(edit self, town: Town) -> Text {
  word: Text = if @take_if("Turn ") is some(rest) { rest.cut(' ').0 } else { "straight" }
  place: Text = if @way.end().name() is some(name) { " at {name}" } else { "" }
  if word == "straight" { expect @take_if("Go straight on{place} into ") is not none }

  from_left = town.ways_on(@way).sorted_by(next => -@way.angle_into(next))
  fitting = from_left.filter(next => words_for(@way.angle_into(next)).has(word))
  if @take_if("Of the {from_left.size} ways on, it's number ") is some(position) {
    @way = from_left[number(position) - 1]
    expect position.ends_with(" from your left") and fitting.has(@way)
  } else {
    expect fitting.size == 1
    @way = fitting[0]
  }

  @gone = 0
  word
}

fn Courier.go(edit self) {
  sentence = @take_if("Go ") else return
  @gone += number(sentence)
  if sentence.cut_text(", to ").1 is some(landmark) { expect @sightings(landmark).has(@gone) }
  if sentence.cut_text(", passing ").1 is some(rest) {
    (landmark, some(after)) = rest.cut_text(" after ") else panic("he isn't told when")
    expect @sightings(landmark).has(number(after)) and number(after) < @gone
  }
}

fn Courier.arrive(edit self, directions: Directions, home: Home) {
  side = @way.side_of(home.metres, home.stands_to)
  told: Text = if directions.door_side is none {
    "on one side or the other"
  } else {
    "on your {side}"
  }

  rest = @take_if("The door is {told} within the next ") else panic("the door's side is wrong")
  expect @unread.is_empty() and (directions.door_side?.name else side) == side

  within = number(rest)
  expect @way.street.id == home.street and within == directions.door_within_metres
  expect [home.metres, home.metres + 1].all(mark => @gone <= @way.along(mark) <= @gone + within)
  if rest.cut_text(", before ").1 is some(landmark) {
    limit = @first_called(landmark.cut_text(" on your ").0)
    expect limit >= @gone + within and @sightings(landmark).has(limit)
    return
  }

  // He's told of the next landmark, unless he'd stop short of it.
  beyond = @way.street.features.filter(
    it => not it.is_doubted() and @way.along(it.metres) >= @gone + within
  )
  next = beyond.map(it => @way.along(it.metres)).min() else return
  expect beyond.any(it => @way.along(it.metres) == next and @first_called(it.name) < next)
}

// How far along his way he first comes to anything that he'd call this, on either side. Nobody
// knows where a doubted landmark really is, so that's taken to be where the map has it.
fn Courier.first_called(self, sign: Str) -> Int {
  alike = @way.street.features.filter(feature => answers_to(feature, sign))
  marks =
    alike.map(it => if it.is_doubted() { @way.street.length() - it.metres } else { it.metres })
  marks.map(mark => @way.along(mark)).min() else panic("there's no such landmark")
}
