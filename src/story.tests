import ./sample

fn places_after(answers: List<Answer>) -> List<Text> {
  atlas = Atlas(sample.survey())
  Story.of(answers).findings(atlas).places.map(place => {
    stretch = atlas.network.stretches[place.stretch]
    "{stretch.lane} {stretch.from_metres} {place.side?.name else "either"}"
  })
}

expect places_after([]).size == 13

test "a place has to fit everything that she said" {
  var answers: List<Answer> = [:passes("mosque"), :side(:left), :turnings(1)]
  expect places_after(answers).size == 6
  answers.push(:passes("kiosk"))
  expect places_after(answers)
    == ["tank-lane 0 either", "tank-lane 40 either", "hill-path 0 either"]
  expect places_after(answers + [:on_footpath(true), :door(:left)]) == ["hill-path 0 left"]
  expect places_after(answers + [:misses("Water Tank"), :door(:left)]) == ["tank-lane 40 right"]
}

test "being unsure rules nothing out" {
  unsure: List<Answer> = [
    :side(none),
    :turnings(none),
    :unsure_of("Water Tank"),
    :on_footpath(none),
    :door(none),
  ]
  named: List<Answer> = [:passes("kiosk")]
  expect places_after(named + unsure) == places_after(named)
}

test "a landmark that has left the map rules nothing out" {
  expect places_after([:passes("church"), :side(:left), :turnings(0)]) == places_after([])
}

fn findings_doubting(landmark: Str, answers: List<Answer>) -> Findings {
  Story.of(answers).findings(Atlas(sample.survey(), Map.of_pairs([("{landmark}", Size(2))])))
}

test "a name that may mean a doubted landmark rules nothing out" {
  findings = findings_doubting("blue", [:passes("kiosk"), :side(:right), :turnings(0)])
  expect findings.set_aside == ["kiosk"] and findings.places.size == 12
  expect findings_doubting("blue", [:passes("green kiosk"), :turnings(0)]).places.size == 1
}

test "a doubted landmark neither divides its lane nor rules out what's beyond it" {
  findings = findings_doubting("tank", [:passes("blue"), :turnings(0), :misses("Water Tank")])
  expect findings.places.size == 2 and findings.relied_on == ["blue"]
}
