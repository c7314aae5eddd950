import ./sample
import ./story { Answer, Story }
import ./survey { Landmark, Survey }

fn saved_from(answers: List<Answer>, survey: Survey = sample.survey()) -> Saved {
  atlas = Atlas(survey)
  Saved.of(atlas, Story.of(answers).findings(atlas))
}

// The sheet for a door on school-lane, after the map has changed.
fn school_sheet(changes: Str) -> Sheet {
  saved_from([sample.passes("mosque"), :turnings(1), :turn(:right)])
    .sheet(Atlas(sample.survey_with(changes)))
}

fn Sheet.way(self) -> Text {
  first = @places[0].directions else return "none"
  first.steps.map(step => "{step.lane} {step.by}").join(", ")
}

test "an address is uncertain if several places fit, and lists them all" {
  sheet = saved_from([sample.passes("kiosk"), :turnings(0), :on_footpath(false)])
    .sheet(Atlas(sample.survey()))
  expect sheet.status is :uncertain and not sheet.is_out_of_date
  expect sheet.places.map(place => "{place.stretch.lane} {place.stretch.from_metres}")
    == ["tank-lane 0", "tank-lane 40", "far-lane 50"]
  expect school_sheet(`{}`).status is :certain
}

test "an address isn't saved with no place, or with more than can be listed" {
  expect saved_from([sample.passes("mosque"), :side(:right)]) fails :nothing_fits

  var survey = sample.survey()
  for metres in 1..=37 {
    survey.landmarks["p{metres}"] = Landmark {
      name: "Pole",
      lane: "well-lane",
      metres,
      side: :left,
    }
  }

  expect saved_from([], survey).places.size == 50
  survey.landmarks["extra"] = Landmark { name: "Pole", lane: "well-lane", metres: 99, side: :left }
  expect saved_from([], survey) fails :too_many_places
}

test "directions are planned again if a lane on the way closes or narrows" {
  closed = `{"lanes":{"mosque-lane":null,"link":{"from":"school","to":"end","kind":"lane"}},"landmarks":{"mosque":null}}`
  expect school_sheet(closed).way()
    == "road-east motorcycle, far-lane motorcycle, link motorcycle, school-lane motorcycle"

  narrowed = `{"lanes":{"mosque-lane":{"from":"market","to":"cross","kind":"footpath"}}}`
  expect school_sheet(narrowed).way() == "road-west motorcycle, mosque-lane foot, school-lane foot"
}

test "a place whose own lane has changed is out of date, and has no directions" {
  sheet = school_sheet(
    each(
      `{"lanes":{"school-lane":null}}`,
      `{"lanes":{"school-lane":{"from":"school","to":"cross","kind":"lane"}}}`,
      `{"junctions":{"school":{"at":{"east":150,"north":100}}}}`,
    )
  )
  expect sheet.is_out_of_date and sheet.way() == "none"
}
