import ./atlas { Atlas }
import ./sample
import ./story { Story }
import ./survey { Survey }

fn places_after(survey: Survey, answers: List<AnswerV1>) -> List<Text> {
  (atlas, address) =
    (Atlas(survey), AddressV1 { area: "kibera", label: "Home", answers }.upgraded())
  Story.of(address.answers).findings(atlas).places.map(place => {
    stretch = atlas.network.stretches[place.stretch]
    "{stretch.lane} {stretch.from_metres}"
  })
}

test "an old no still counts if just one landmark has that name" {
  expect places_after(sample.survey(), [:passes("blue"), :turnings(0), :misses("Water Tank")])
    == ["tank-lane 40"]
}

test "an old no rules nothing out if it could have been about either of two landmarks" {
  expect places_after(sample.water_points(), [:passes("mosque"), :misses("Water Point")])
    == ["lane 20", "lane 50", "lane 80"]
}

test "an old answer about a footpath is taken as given on the map that was upgraded" {
  changes = `{"lanes":{"hill-path":{"from":"top","to":"hill","kind":"lane"},"x":{"from":"top","to":"well","kind":"lane"}}}`
  expect places_after(sample.upgraded_with(`{}`), [:on_footpath(true)]) == ["hill-path 0"]
  expect places_after(sample.upgraded_with(changes), [:on_footpath(true)]) == ["hill-path 0", "x 0"]
}

test "an old turn is taken as given on the map that was upgraded" {
  moved = sample.upgraded_with(sample.move("school", 101, 190))
  expect places_after(moved, [:passes("mosque"), :turnings(1), :turn(:right)]) == ["school-lane 0"]
}

test "an old name or no isn't about a landmark that's been added since the upgrade" {
  replaced = sample.drawn([sample.map_json, `{"landmarks":{"tank":null}}`, sample.map_json])
  expect places_after(replaced, [:passes("tank"), :turnings(0)]).size == 13
  expect places_after(replaced, [:passes("blue"), :turnings(0), :misses("Water Tank")])
    == ["tank-lane 0", "tank-lane 40", "hill-path 0"]
}
