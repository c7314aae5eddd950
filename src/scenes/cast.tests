// The small area and the four people that many scenes begin with.
import server/scenarios { Reply, TestClient }
import ../sample
import ./replies { places_of }
import ./requests {
  accept, found, map_area, new_address, new_courier, put_landmark, redraw, save_after, sign_up,
}

// The map has the mosque's lane, and the well's and the school's at its top. Bob and Cy are its
// couriers, and Ann has answered nothing about her address, whose path is `home`.
pub data Cast { mapper: TestClient, ann: TestClient, bob: TestClient, cy: TestClient, home: Text }

pub fn school_path_cast() -> Cast {
  (mapper, ann) = (map_area("kibera", sample.mosque_lane_json, lanes: 3), sign_up("ann"))
  redraw(mapper, sample.school_path_json)
  Cast { mapper, bob: new_courier("bob"), cy: new_courier("cy"), home: new_address(ann), ann }
}

// Returns her directions.
pub fn save_both_lanes(ann: TestClient, home: Str) -> Reply {
  sheet = save_after(ann, home, ["mosque", "left", "1", "unsure"])
  expect places_of(sheet) == "uncertain: b 0-60, c 0-60"
  sheet
}

// Ann saves both lanes, and accepts Bob's find on the footpath. Returns her directions.
pub fn Cast.confirm_footpath(self) -> Reply {
  _ = save_both_lanes(@ann, @home)
  sheet = accept(@ann, @home, found(@bob, @home, "c top 30 left"))
  expect places_of(sheet) == "certain: c 25-35"
  sheet
}

// Ann doesn't pass the M-Pesa at the top of the mosque's lane.
pub fn Cast.save_before_mpesa(self) {
  put_landmark(@mapper, "m1", "M-Pesa", "a", 180)
  expect places_of(save_after(@ann, @home, ["mosque", "left", "0", "no", "left"]))
    == "certain: a 50-180"
}
