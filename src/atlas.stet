// An area's map and the trust in its landmarks, prepared for one request's questions.
import unicode
import ./geometry { Side }
import ./history { Edition, Revision }
import ./names { Slug }
import ./network { Network }
import ./spelling { has_word, name_key, readings, split_at_marks }
import ./survey { Landmark, Lane, Leg, Survey }
import ./trust { Trust, trust_after }

pub type Atlas {
  pub readonly survey: Survey,
  pub readonly network: Network,
  names: List<(Slug, Text)>,       // each landmark's name and nicknames, split at every mark
  on_lane: Map<Text, List<Slug>>,  // each lane's landmarks, unless they're doubted
  exits: Map<Text, List<Leg>>,
  roads: Map<Text, Set<Text>>,  // the lanes that have each name, by its key
  couriers_misled: Map<Text, Size>,
}
  claim every lane, ids in @on_lane {
    every id in ids {
      @survey.landmarks.get(id)?.lane == lane and (@couriers_misled.get(id) else 0) < 2
    }
  }

pub fn Atlas.new(take survey: Survey, couriers_misled: Map<Text, Size> = Map()) -> Atlas {
  var doubted = Set<Text>()
  for id, count in couriers_misled {
    if trust.is_doubted(trust_after(count)) { doubted.add(id) }
  }

  prove every id, count in couriers_misled {
    if count >= 2 { doubted.has(id) }
  }

  var names = List<(Slug, Text)>(), on_lane = Map<Text, List<Slug>>()
  for id, landmark in survey.landmarks {
    invariant every lane, ids in on_lane {
      every other in ids {
        survey.landmarks.get(other)?.lane == lane and not doubted.has(other)
      }
    }

    if not doubted.has(id) { on_lane.get_or_insert(landmark.lane, []).push(id) }
    names.push((id, split_at_marks(landmark.name)))
    for nickname in landmark.nicknames { names.push((id, split_at_marks(nickname))) }
  }

  var roads = Map<Text, Set<Text>>()
  for id, lane in survey.lanes {
    if lane.name is some(name) { roads.get_or_insert(name_key(name), Set()).add(id) }
  }

  Atlas {
    network: Network.of(survey, doubted),
    exits: survey.exits(),
    survey,
    names,
    on_lane,
    roads,
    couriers_misled,
  }
}

pub fn Atlas.revision(self) -> Revision { @survey.history.revision }
pub fn Atlas.edition(self) -> Edition { @survey.history.edition }

// Whether the landmark that had this id in that revision is still on the map. One that has taken
// its id since is another landmark.
pub fn Atlas.still_has(self, id: Slug, since: Revision) -> Bool {
  @survey.landmarks.has(id) and not @survey.history.is_new(:landmark(id), since)
}

pub fn Atlas.trust_in(self, id: Str) -> Trust { trust_after(@couriers_misled.get(id) else 0) }

pub fn Atlas.doubts(self, id: Str) -> Bool { trust.is_doubted(@trust_in(id)) }

pub fn Atlas.landmark(self, id: Str) -> read Landmark {
  @survey.landmarks.get(id) else panic("a landmark's id comes from the same survey")
}

pub fn Atlas.exits_from(self, junction: Str) -> [Leg] {
  @exits.get(junction) else panic("a lane's end has an exit")
}

// A landmark, as someone who travels along a leg finds it.
pub data Sight { id: Slug, name: Text, metres: Int, side: Side }

// The map has this landmark beside the leg, on this side of its traveller, and fewer than two
// couriers have corrected it.
pub spec fn Atlas.shows(self, leg: Leg, sight: Sight) -> Bool {
  @survey.landmarks.get(sight.id) is some(landmark)
    and landmark.lane == leg.lane
    and landmark.name == sight.name
    and (sight.side == landmark.side) == leg.is_forward
    and (@couriers_misled.get(sight.id) else 0) < 2
}

// The landmarks along a leg, in the order that they're passed, apart from any that are doubted.
pub fn Atlas.sights(self, leg: Leg) -> List<Sight> {
  claim every sight in result { @shows(leg, sight) }

  length = @survey.length(leg.lane)
  ids = @on_lane.get(leg.lane) else return []
  sights = ids.map(id => {
    Landmark { name, metres, side, .. } = @landmark(id)
    Sight {
      id,
      name,
      metres: if leg.is_forward { metres } else { length - metres },
      side: side.facing(leg.is_forward),
    }
  })

  sights.sorted_by(sight => sight.metres)
}

// Every landmark that has all of these words in one of its names. An exact match doesn't win, since
// someone who says "mosque" may mean the Old Mosque even if another is called just Mosque.
pub fn Atlas.landmarks_called(self, name: Str) -> List<Slug> {
  said = readings(name)
  @landmarks_where(key => could_mean(said, key))
}

fn could_mean(said: [List<Text>], key: Str) -> Bool {
  said.any(words => words.all(word => has_word(key, word)))
}

// Whether a courier could take another landmark on the same main road for this one. A doubted one
// counts, since it may still be standing there.
pub fn Atlas.has_namesake_landmark(self, road: Leg, sight: Sight) -> Bool {
  lanes = @whole_road(road)
  @landmarks_called(sight.name).any(id => id != sight.id and lanes.has(@landmark(id).lane))
}

// The same, for the junction where this leg of a main road starts.
pub fn Atlas.has_namesake_junction(self, road: Leg) -> Bool {
  start = @survey.start_of(road)
  key = name_key(@survey.junction(start).name else return false)
  @whole_road(road).any(lane => {
    Lane { from, to, .. } = @survey.lane(lane)
    [from, to].any(id => id != start and @survey.junction(id).name.map(it => name_key(it)) == key)
  })
}

// Whether a courier on this leg would first come to another landmark that he could take for this
// one, on either side, doubted or not.
pub fn Atlas.has_namesake_before(self, leg: Leg, sight: Sight) -> Bool {
  mark = @landmark(sight.id).metres
  var earlier = Set<Slug>()
  for id, other in @survey.landmarks {
    is_earlier = if leg.is_forward { other.metres < mark } else { other.metres > mark }
    if other.lane == leg.lane and is_earlier { earlier.add(id) }
  }

  // A name such as "Thế" has no readings, but he can still match it with a sign.
  (said, spelled) = (readings(sight.name), split_at_marks(sight.name))
  @names.any(((id, key)) => earlier.has(id) and (key == spelled or could_mean(said, key)))
}

// A main road is mapped as many lanes, which share its name.
fn Atlas.whole_road(self, leg: Leg) -> read Set<Text> {
  name = @survey.lane(leg.lane).name else panic("a main road has a name")
  @roads.get(name_key(name)) else panic("each lane that has a name is listed")
}

// Up to five names to offer for one that isn't known. Each has a word that begins as one of its
// words does.
pub fn Atlas.suggestions(self, name: Str) -> List<Text> {
  starts = name_key(name).words().map(word => "{unicode.first_graphemes(word, 3)}")
  alike = @landmarks_where(key => starts.any(start => has_word(key, start, may_go_on: true)))
  alike.first_items(5).map(id => copy @landmark(id).name)
}

fn Atlas.landmarks_where(self, matches: fn(Str) -> Bool) -> List<Slug> {
  var found = List<Slug>()
  for (id, key) in @names {
    if found.last() != id and matches(key) { found.push(id) }
  }

  found
}
