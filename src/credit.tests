import ./request { Status }

const noon = Moment.epoch() + 12h

fn after(time: Duration) -> Stamp { Stamp { user_id: "ann", at: noon + time } }

// What a 10 kW item earns in an event that ends at two o'clock.
fn credit_for(status: Status) -> KilowattHours {
  pump = Request {
    event_id: "storm",
    building_id: "gym",
    item_id: "pump",
    item_name: "Pump",
    power: 10,
    asked_at: noon,
    status,
  }

  kilowatt_hours(earned(pump, noon + 2h))
}

test "energy is shown to the nearest tenth" {
  expect credit_for(:restored(after(0m), after(1m))) == 0.2
  expect credit_for(:restored(after(0m), after(2m))) == 0.3
}

test "a clock that's set back never costs a building credit" {
  expect credit_for(:restored(after(30m), after(10m))) == 0
  expect credit_for(:confirmed(after(3h))) == 0
}
