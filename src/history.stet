// What a map used to be like, so that an answer can be read as it was meant. The map keeps this,
// and an answer just its revision, since one answer can be about every lane.
import ./geometry { Heading, Turn }
import ./names { Slug }
import ./survey { Leg, Survey, changed_ends }

// Each edit makes a new revision of a map. Whatever an earlier release stored has revision 0, which
// is the map as it stood at the upgrade.
pub type Revision = Size

pub type Item = lane(Slug) | landmark(Slug)

// Where someone comes along one lane and leaves by another, whichever way those are measured.
pub data Corner { came: Slug, junction: Slug, onto: Slug }

// Something that an answer depends on, and that an edit can make true or false.
pub type Fact = footpath(Slug) | fits(Turn, Corner)

// The revisions in which a fact began to hold and ceased to, by turns.
pub data Timeline { flips: List<Revision> }

pub fn Timeline.held_in(self, revision: Revision) -> Bool {
  @flips.partition_point(flip => flip <= revision) % 2 == 1
}

// Nothing is kept of an item that has left the map, and a fact has no timeline until it changes.
pub data History {
  revision: Revision = 0,
  added: Map<Item, Revision> = Map(),
  timelines: Map<Fact, Timeline> = Map(),
}

pub fn History.added_in(self, item: Item) -> Revision { @added.get(item) else 0 }

// Whether an item on today's map wasn't on it then, even if another had its id.
pub fn History.is_new(self, item: Item, since: Revision) -> Bool { @added_in(item) > since }

// Records one edit. Neither map may have a flaw.
pub fn History.record(edit self, before: Survey, after: Survey) {
  @revision += 1
  @record_items(before, after)
  @forget_facts(after)
  @record_footpaths(before, after)
  @record_corners(before, after)
}

fn History.record_items(edit self, before: Survey, after: Survey) {
  @added.retain((item, _) => match item {
    :lane(id) => after.lanes.has(id)
    :landmark(id) => after.landmarks.has(id)
  })

  for id, _ in after.lanes {
    if covers_new_ground(before, after, id) { @added[:lane(id)] = @revision }
  }

  for id, _ in after.landmarks {
    if not before.landmarks.has(id) { @added[:landmark(id)] = @revision }
  }
}

// A lane that's extended to another junction may have taken in a neighbour, along with its doors.
fn covers_new_ground(before: Survey, after: Survey, id: Str) -> Bool {
  earlier = before.lanes.get(id) else return true
  not changed_ends(earlier, after.lane(id)).is_empty() and after.length(id) > before.length(id)
}

// The first revision that had all of a fact's lanes.
fn History.mapped_in(self, fact: Fact) -> Revision {
  match fact {
    :footpath(id) => @added_in(:lane(id))
    :fits(_, corner) => max(@added_in(:lane(corner.came)), @added_in(:lane(corner.onto)))
  }
}

// Forgets those about a lane or a corner that has gone, or a lane that now counts as new.
fn History.forget_facts(edit self, after: Survey) {
  for fact in @timelines.keys() {
    if not fact.is_about(after) or @mapped_in(fact) == @revision {
      _ = @timelines.swap_remove(fact)
    }
  }
}

fn Fact.is_about(self, survey: Survey) -> Bool {
  match self {
    :footpath(id) => survey.lanes.has(id)
    :fits(_, Corner { came, junction, onto }) => [came, onto].all(id => {
      survey.lanes.get(id) is some(lane) and (lane.from == junction or lane.to == junction)
    })
  }
}

fn History.record_footpaths(edit self, before: Survey, after: Survey) {
  for id, lane in after.lanes {
    holds = lane.kind is :footpath
    if holds != (before.lanes.get(id)?.kind == :footpath) { @flip(:footpath(id), holds) }
  }
}

fn History.record_corners(edit self, before: Survey, after: Survey) {
  exits_before = before.exits()
  for junction, exits in after.exits() {
    (then, now) = (Star.of(before, exits_before.get(junction) else []), Star.of(after, exits))
    if then == now { continue }
    for Leg { lane: came, .. } in exits {
      for Leg { lane: onto, .. } in exits {
        for turn in Turn.all {
          holds = now.fits(turn, came, onto)
          if holds != then.fits(turn, came, onto) {
            @flip(:fits(turn, Corner { came, junction, onto }), holds)
          }
        }
      }
    }
  }
}

// The way that each of a junction's lanes leaves it.
data Star { headings: Map<Slug, Heading> }

fn Star.of(survey: Survey, exits: [Leg]) -> Star {
  Star { headings: Map.of(exits, leg => (copy leg.lane, survey.heading_into(leg))) }
}

fn Star.fits(self, turn: Turn, came: Str, onto: Str) -> Bool {
  @headings.get(came) is some(back)
    and @headings.get(onto) is some(onward)
    and turn.describes(back.reversed(), onward)
}

// Records that this edit has made a fact hold, or cease to. A new lane has no past to record.
fn History.flip(edit self, fact: Fact, holds: Bool) {
  mapped_in = @mapped_in(fact)
  if mapped_in == @revision { return }
  so_far = Timeline { flips: if holds { [] } else { [mapped_in] } }
  @timelines.get_or_insert(fact, so_far).flips.push(@revision)
}
