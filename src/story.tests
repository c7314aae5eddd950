import ./sample { Said }

fn places_after(answers: List<Said>) -> List<Text> {
  atlas = Atlas(sample.survey())
  Story.of(sample.answers(answers)).findings(atlas).places.map(place => {
    stretch = atlas.network.stretches[place.stretch]
    "{stretch.lane} {stretch.from_metres} {place.side?.name else "either"}"
  })
}

expect places_after([]).size == 13

test "a place has to fit everything that she said" {
  var answers: List<Said> = [:passes("mosque"), :side(:left), :count(1)]
  expect places_after(answers).size == 6
  answers.push(:passes("kiosk"))
  expect places_after(answers)
    == ["tank-lane 0 either", "tank-lane 40 either", "hill-path 0 either"]
  expect places_after(answers + [:footpath(true), :door(:left)]) == ["hill-path 0 left"]
  expect places_after(answers + [:misses("tank"), :door(:left)]) == ["tank-lane 40 right"]
}

test "being unsure rules nothing out" {
  unsure: List<Said> = [:side(none), :count(none), :unsure_of("tank"), :footpath(none), :door(none)]
  named: List<Said> = [:passes("kiosk")]
  expect places_after(named + unsure) == places_after(named)
}

test "a landmark that has left the map rules nothing out" {
  church = `{"landmarks":{"church":{"name":"Church","lane":"far-lane","metres":9,"side":"left"}}}`
  answers = sample.answers([:passes("church"), :side(:left), :count(0)], sample.survey_with(church))
  atlas = Atlas(sample.drawn([sample.map_json, church, `{"landmarks":{"church":null}}`]))
  expect Story.of(answers).findings(atlas).places == Story.of([]).findings(atlas).places
}

test "a name isn't left to a look-alike when a landmark that it meant is removed or renamed" {
  answers: List<Said> = [:passes("kiosk"), :side(:right), :count(0)]
  changes = each(
    `{"landmarks":{"green":null}}`,
    `{"landmarks":{"green":{"name":"Salon","lane":"far-lane","metres":50,"side":"right"}}}`,
  )
  atlas = Atlas(sample.survey_with(changes))
  findings = Story.of(sample.answers(answers)).findings(atlas)
  expect findings.set_aside == ["kiosk"] and findings.places.size == atlas.network.stretches.size
}

test "a name also means a look-alike that's mapped later" {
  red = `{"landmarks":{"red":{"name":"Red Kiosk","lane":"school-lane","metres":9,"side":"left"}}}`
  findings = Story.of(sample.answers([:passes("kiosk")])).findings(Atlas(sample.survey_with(red)))
  expect findings.relied_on == ["blue", "green", "red"]
}

fn findings_doubting(landmark: Str, answers: List<Said>) -> Findings {
  Story.of(sample.answers(answers))
    .findings(Atlas(sample.survey(), Map.of_pairs([("{landmark}", Size(2))])))
}

test "a name that may mean a doubted landmark rules nothing out" {
  findings = findings_doubting("blue", [:passes("kiosk"), :side(:right), :count(0)])
  expect findings.set_aside == ["kiosk"] and findings.places.size == 12
  expect findings_doubting("blue", [:passes("green kiosk"), :count(0)]).places.size == 1
}

test "a doubted landmark neither divides its lane nor rules out what's beyond it" {
  findings = findings_doubting("tank", [:passes("blue"), :count(0), :misses("tank")])
  expect findings.places.size == 2 and findings.relied_on == ["blue"]
}

test "a no is about every landmark with the same name and nicknames, and no other" {
  more = `{"landmarks":{"twin":{"name":"Water Point","nicknames":["Kwa Njeri"],"lane":"road","metres":9,"side":"left"},"plain":{"name":"Water Point","lane":"road","metres":20,"side":"left"}}}`
  atlas = Atlas(sample.water_points(more))
  expect Asked.about(atlas, "njeri").subjects(atlas) == ["njeri", "twin"]
  expect Asked.about(atlas, "plain").subjects(atlas) == ["plain"]
}

test "a no rules nothing out once its landmark is described differently" {
  asked = Asked.about(Atlas(sample.water_points()), "njeri")
  swapped = `{"landmarks":{"njeri":{"name":"Water Point","nicknames":["Kwa Otieno"],"lane":"lane","metres":80,"side":"left"},"otieno":{"name":"Water Point","nicknames":["Kwa Njeri"],"lane":"lane","metres":50,"side":"left"}}}`
  expect asked.subjects(Atlas(sample.water_points(swapped))).is_empty()
}
