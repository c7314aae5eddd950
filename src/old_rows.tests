import random
import ./atlas { Atlas }
import ./interview
import ./sample
import ./story { Story }
import ./trial { Trial }

fn upgraded(answers: List<AnswerV2>) -> List<Answer> {
  AddressV2 { area: "kibera", label: "Home", answers }.upgraded().answers
}

// The places that the first release's answers leave.
fn places_after(survey: Survey, answers: List<AnswerV1>) -> List<Text> {
  (atlas, address) =
    (Atlas(survey), AddressV1 { area: "kibera", label: "Home", answers }.upgraded().upgraded())
  Story.of(address.answers).findings(atlas).places.map(place => {
    stretch = atlas.network.stretches[place.stretch]
    "{stretch.lane} {stretch.from_metres}"
  })
}

test "an old no still counts if just one landmark has that name" {
  expect places_after(sample.upgraded_with([]), [
    :passes("blue"),
    :turnings(0),
    :misses("Water Tank"),
  ]) == ["tank-lane 40"]
}

test "an old no rules nothing out if it could have been about either of two landmarks" {
  expect places_after(sample.upgraded_with([], sample.water_points()), [
    :passes("mosque"),
    :misses("Water Point"),
  ]) == ["lane 20", "lane 50", "lane 80"]
}

test "an old answer about a footpath is taken as given on the map that was upgraded" {
  changes = `{"lanes":{"hill-path":{"from":"top","to":"hill","kind":"lane"},"x":{"from":"top","to":"well","kind":"lane"}}}`
  expect places_after(sample.upgraded_with([`{}`]), [:on_footpath(true)]) == ["hill-path 0"]
  expect places_after(sample.upgraded_with([changes]), [:on_footpath(true)])
    == ["hill-path 0", "x 0"]
}

test "an old turn is taken as given on the map that was upgraded" {
  moved = sample.upgraded_with([sample.move("school", 101, 190)])
  expect places_after(moved, [:passes("mosque"), :turnings(1), :turn(:right)]) == ["school-lane 0"]
}

test "an old name or no isn't about a landmark that's been added since the revisions upgrade" {
  replaced = sample.upgraded_with([`{"landmarks":{"tank":null}}`, sample.map_json])
  expect places_after(replaced, [:passes("tank"), :turnings(0)]).size == 13
  expect places_after(replaced, [:passes("blue"), :turnings(0), :misses("Water Tank")])
    == ["tank-lane 0", "tank-lane 40", "hill-path 0"]
}

test "an old name that no landmark has any more rules nothing out" {
  upgraded = sample.upgraded_with([])
  expect places_after(upgraded, [:passes("church"), :side(:left), :turnings(0)])
    == places_after(upgraded, [])
}

test "a retired count goes stale only with a turn that she has given since" {
  (before, after) = (
    Atlas(sample.upgraded_with([])),
    Atlas(sample.upgraded_with([`{"lanes":{"x":{"from":"top","to":"well","kind":"lane"}}}`])),
  )
  stored: List<AnswerV2> = [:passes(Named.of(before, "mosque")), :side(:left), :turnings(1)]
  expect interview.progress(after, upgraded(stored + [:turn(:straight)])).question
    is not some(:turnings(_))

  var answers = upgraded(stored)
  turn = interview.progress(before, answers).question else panic("she's asked for her turn")
  answers.push(turn.hear(before, "straight", :home))
  expect interview.progress(after, answers).question is some(:turnings(subject))
    and subject.sighting.name == "mosque"
}

// The answer as it was stored after the revisions upgrade.
fn as_stored(answer: Answer) -> AnswerV2 {
  match answer {
    :passes(named) => :passes(named)
    :side(side) => :side(side)
    :misses(asked) => :misses(asked)
    :unsure_of(asked) => :unsure_of(asked)
    :nothing_else => :nothing_else
    :door(side) => :door(side)
    :counted(count, trace) => :counted(count, trace)
    :turned(turn, trace) => :turned(turn, trace)
    :footpath(footpath) => :footpath(footpath)
  }
}

test "an address that has no retired answer is upgraded unchanged" (address: Address) {
  Address { area, label, answers, saved, confirmed } = address
  row = AddressV2 { area, label, answers: answers.map(it => as_stored(it)), saved, confirmed }
  expect row.upgraded() == address
}

// The answer as it was stored before the stale-counts upgrade.
fn retired(answer: Answer) -> AnswerV2 {
  match answer {
    :counted(count, _) => :turnings(count)
    :turned(turn, _) => :turn(turn)
    :footpath(footpath) => :on_footpath(footpath.is_on_one)
    else => as_stored(answer)
  }
}

test "retired answers leave the same places and question as today's, and are listed alike" (
  seed: u64,
) {
  var rng = random.new(seed), trial = Trial.in_random_town(edit rng)
  for _ in 0..3 {
    trial.next_resident(edit rng)
    while trial.answer(edit rng) {
      (stored, last) = (upgraded(trial.answers.map(it => retired(it))), trial.answers.size - 1)
      then = interview.progress(trial.atlas, stored)
      expect then.findings.places == trial.now.findings.places
      expect then.question?.id(trial.atlas, stored.size) == trial.question_id()
      expect stored[last].summary(stored[..last])
        == trial.answers[last].summary(trial.answers[..last])
    }
  }
}

test "an old map keeps its whole history, and the edition in which places began to keep their ends" {
  survey = sample.drawn([sample.mosque_lane_json, sample.fork_json, sample.move("c-end", 101, 260)])
  Survey { junctions, lanes, landmarks, history } = survey
  (stored, kept) = each((none, 2), (some(0), 0), (some(1), 1))
  row = SurveyV1 {
    junctions,
    lanes,
    landmarks,
    edition: history.edition,
    relinked_in: history.relinked,
    ends_kept_since: stored,
    history: History {
      revision: history.revision,
      added: history.added,
      timelines: history.timelines,
    },
  }

  expect row.upgraded()
    == Survey { ..survey, history: History { ..history, ends_kept_since: kept } }
}
