// What a map used to be like, so that an answer can be read as it was meant. The map keeps this,
// and an answer just says when it was given, since one answer can be about every lane.
import ./geometry { Heading, Point, Turn, length_of }
import ./names { Slug }

// A map counts its edits in two ways. Every edit makes a new revision. Only one that relinks a part
// also makes a new edition, which is what a count of turnings goes by. Stored answers have both,
// and neither can be worked out from the other.
pub type Revision = Size
pub type Edition = Int

// Something that a way can go along or through. A lane is relinked when it's added, removed or
// given other ends, and a junction when it gains or loses a lane.
pub type Part = lane(Slug) | junction(Slug)

// Something that an answer isn't about if it was added later.
pub type Item = lane(Slug) | landmark(Slug)

// Where someone comes along one lane and leaves by another, whichever way those are measured.
pub data Corner { came: Slug, junction: Slug, onto: Slug }

// Something that an answer depends on, and that an edit can make true or false.
pub type Fact = footpath(Slug) | fits(Turn, Corner)

// The revisions in which a fact began to hold and ceased to, by turns.
pub data Timeline { flips: List<Revision> }

pub fn Timeline.held_in(self, revision: Revision) -> Bool {
  @flips.partition_point(flip => flip <= revision) % 2 == 1
}

// Nothing is kept of what has left the map, and a fact has no timeline until it changes.
pub data History {
  revision: Revision = 0,
  added: Map<Item, Revision> = Map(),
  timelines: Map<Fact, Timeline> = Map(),
  edition: Edition = 0,
  relinked: Map<Part, Edition> = Map(),  // the latest for each
  ends_kept_since: Edition = 0,          // its edition at the nudges upgrade, for legacy.stet
}

pub fn History.added_in(self, item: Item) -> Revision { @added.get(item) else 0 }

// Whether an item on today's map wasn't on it then, even if another had its id.
pub fn History.is_new(self, item: Item, since: Revision) -> Bool { @added_in(item) > since }

// Whether a part on today's map has been relinked, even if a later edit has put it back as it was.
pub fn History.has_relinked(self, part: Part, since: Edition) -> Bool {
  (@relinked.get(part) else 0) > since
}

// Whether a lane on today's map was a footpath in this revision, or none if it's been added since.
pub fn History.was_footpath(self, id: Slug, revision: Revision, is_one_today: Bool) -> Bool? {
  if @is_new(:lane(id), since: revision) { return none }
  timeline = @timelines.get(:footpath(id)) else return is_one_today
  timeline.held_in(revision)
}

// As much of a map as its history follows.
pub type Outline { junctions: Map<Slug, Star>, lanes: Map<Slug, Link>, landmarks: Set<Slug> }

// `shape` has every point of the lane, from `from` to `to`.
pub data Link { from: Slug, to: Slug, shape: List<Point>, is_footpath: Bool }

fn Link.has_end(self, junction: Str) -> Bool { @from == junction or @to == junction }

// The way that each of a junction's lanes leaves it.
data Star { headings: Map<Slug, Heading> = Map() }

fn Star.fits(self, turn: Turn, came: Str, onto: Str) -> Bool {
  @headings.get(came) is some(back)
    and @headings.get(onto) is some(onward)
    and turn.describes(back.reversed(), onward)
}

pub fn Outline.new(junctions: [Slug], take lanes: Map<Slug, Link>, landmarks: [Slug]) -> Outline {
  var stars = Map.of(junctions, id => (copy id, Star {}))
  for id, lane in lanes {
    (shape, last) = (lane.shape, lane.shape.size - 1)
    stars.get_or_insert(lane.from, Star {}).headings[id] = shape[0].towards(shape[1])
    stars.get_or_insert(lane.to, Star {}).headings[id] = shape[last].towards(shape[last - 1])
  }

  Outline { junctions: stars, lanes, landmarks: Set.of(landmarks) }
}

// Records one edit.
pub fn History.record(edit self, before: Outline, after: Outline) {
  @revision += 1
  @record_relinking(before, after)
  @record_items(before, after)
  @forget_facts(after)
  @record_footpaths(before, after)
  @record_corners(before, after)
}

fn History.record_relinking(edit self, before: Outline, after: Outline) {
  next_edition = @edition + 1
  for id in before.lanes.keys() + after.lanes.keys() {
    for junction in changed_ends(before.lanes.get(id), after.lanes.get(id)) {
      @edition = next_edition
      @relinked[:lane(id)] = next_edition
      @relinked[:junction(junction)] = next_edition
    }
  }

  @relinked.retain((part, _) => match part {
    :lane(id) => after.lanes.has(id)
    :junction(id) => after.junctions.has(id)
  })
}

// The junctions that gain or lose a lane. One that's only measured the other way has the same ends.
fn changed_ends(before: read Link?, after: read Link?) -> List<Slug> {
  var ends = List<Slug>()
  for (lane, other) in [(before, after), (after, before)] {
    Link { from, to, .. } = lane else continue
    ends.append([from, to].filter(end => other?.has_end(end) != true))
  }

  ends
}

fn History.record_items(edit self, before: Outline, after: Outline) {
  @added.retain((item, _) => match item {
    :lane(id) => after.lanes.has(id)
    :landmark(id) => after.landmarks.has(id)
  })

  for id, lane in after.lanes {
    if covers_new_ground(before.lanes.get(id), lane) { @added[:lane(id)] = @revision }
  }

  for id in after.landmarks {
    if not before.landmarks.has(id) { @added[:landmark(id)] = @revision }
  }
}

// A lane that's extended to another junction may have taken in a neighbour, along with its doors.
fn covers_new_ground(before: read Link?, after: Link) -> Bool {
  earlier = before else return true
  not changed_ends(earlier, after).is_empty() and length_of(after.shape) > length_of(earlier.shape)
}

// The first revision that had all of a fact's lanes.
fn History.mapped_in(self, fact: Fact) -> Revision {
  match fact {
    :footpath(id) => @added_in(:lane(id))
    :fits(_, corner) => max(@added_in(:lane(corner.came)), @added_in(:lane(corner.onto)))
  }
}

// Forgets those about a lane or a corner that has gone, or a lane that now counts as new.
fn History.forget_facts(edit self, after: Outline) {
  for fact in @timelines.keys() {
    if not fact.is_about(after) or @mapped_in(fact) == @revision {
      _ = @timelines.swap_remove(fact)
    }
  }
}

fn Fact.is_about(self, map: Outline) -> Bool {
  match self {
    :footpath(id) => map.lanes.has(id)
    :fits(_, Corner { came, junction, onto }) =>
      [came, onto].all(id => map.lanes.get(id) is some(lane) and lane.has_end(junction))
  }
}

fn History.record_footpaths(edit self, before: Outline, after: Outline) {
  for id, lane in after.lanes {
    if before.lanes.get(id) is some(earlier) and earlier.is_footpath != lane.is_footpath {
      @flip(:footpath(id), lane.is_footpath)
    }
  }
}

fn History.record_corners(edit self, before: Outline, after: Outline) {
  for junction, now in after.junctions {
    then = before.junctions.get(junction) else Star {}
    if then == now { continue }
    for came, _ in now.headings {
      for onto, _ in now.headings {
        for turn in Turn.all {
          holds = now.fits(turn, came, onto)
          if holds != then.fits(turn, came, onto) {
            @flip(:fits(turn, Corner { came, junction, onto }), holds)
          }
        }
      }
    }
  }
}

// Records that this edit has made a fact hold, or cease to. A new lane has no past to record.
fn History.flip(edit self, fact: Fact, holds: Bool) {
  mapped_in = @mapped_in(fact)
  if mapped_in == @revision { return }
  so_far = Timeline { flips: if holds { [] } else { [mapped_in] } }
  @timelines.get_or_insert(fact, so_far).flips.push(@revision)
}
