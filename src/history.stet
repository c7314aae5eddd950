// What a map used to be like, so that an answer can be read as it was meant. The map keeps this,
// and an answer just its revision, since one answer can be about every lane.
import ./names { Slug }
import ./survey { Survey, changed_ends }

// Each edit makes a new revision of a map. Whatever an earlier release stored has revision 0, which
// is the map as it stood at the upgrade.
pub type Revision = Size

pub type Item = lane(Slug)

// Something that an answer depends on, and that an edit can make true or false.
pub type Fact = footpath(Slug)

// The revisions in which a fact began to hold and ceased to, by turns.
pub data Timeline { flips: List<Revision> }

pub fn Timeline.held_in(self, revision: Revision) -> Bool {
  @flips.partition_point(flip => flip <= revision) % 2 == 1
}

// Nothing is kept of an item that has left the map, and a fact has no timeline until it changes.
pub data History {
  revision: Revision = 0,
  added: Map<Item, Revision> = Map(),
  timelines: Map<Fact, Timeline> = Map(),
}

fn History.added_in(self, item: Item) -> Revision { @added.get(item) else 0 }

// Whether an item on today's map wasn't on it then, even if another had its id.
pub fn History.is_new(self, item: Item, since: Revision) -> Bool { @added_in(item) > since }

// The history after an edit. Neither map may have a flaw.
pub fn History.of_edit(before: Survey, after: Survey) -> History {
  var history = copy before.history
  history.revision += 1
  history.added.retain((item, _) => match item {
    :lane(id) => after.lanes.has(id)
  })

  history.timelines.retain((fact, _) => match fact {
    :footpath(id) => after.lanes.has(id)
  })

  history.record_lanes(before, after)
  history
}

fn History.record_lanes(edit self, before: Survey, after: Survey) {
  for id, lane in after.lanes {
    if covers_new_ground(before, after, id) {
      @added[:lane(id)] = @revision
    } else if (before.lane(id).kind is :footpath) != (lane.kind is :footpath) {
      @flip(:footpath(id), holds_now: lane.kind is :footpath)
    }
  }
}

// A lane that's extended to another junction may have taken in a neighbour, along with its doors.
fn covers_new_ground(before: Survey, after: Survey, id: Str) -> Bool {
  earlier = before.lanes.get(id) else return true
  not changed_ends(earlier, after.lane(id)).is_empty() and after.length(id) > before.length(id)
}

fn History.flip(edit self, fact: Fact, holds_now: Bool) {
  mapped_in = match fact {
    :footpath(id) => @added_in(:lane(id))
  }

  so_far = Timeline { flips: if holds_now { [] } else { [mapped_in] } }
  @timelines.get_or_insert(fact, so_far).flips.push(@revision)
}
