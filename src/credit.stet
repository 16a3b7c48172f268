// A building's credit is the energy that it gave up in past events. It isn't saved, but is worked
// out from the requests, so the two can't disagree.
import ../share/units { KilowattHours }
import ./request { Request, Stamp }

// Energy is counted in tenths of a kilowatt-second, so that a sum never has to be rounded.
pub type Energy = Int

// Rounded to the nearest tenth, for showing.
pub fn kilowatt_hours(energy: Energy) -> KilowattHours {
  claim if energy >= 0 { -1800 < result.units * 3600 - energy <= 1800 }

  KilowattHours.units((energy + 1800) / 3600)
}

// What one request has earned by `end`, which is when its event ended, or else the present.
pub fn earned(request: Request, end: Moment) -> Energy {
  claim result == energy_saved(request, end)
  claim result >= 0
  claim if request.status is :asked | :declined(_) | :withdrawn(_) { result == 0 }
  claim if request.status is :confirmed(off) and off.at <= end {
    result == request.power.units * (end - off.at).seconds()
  }

  claim if request.status is :restored(off, on) and off.at <= on.at <= end {
    result == request.power.units * (on.at - off.at).seconds()
  }

  (from, to) = time_off(request, end) else return 0
  request.power.units * (to - from).seconds()
}

// Kilowatts times whole seconds off. The claims about totals add this up, since it can't overflow.
pub spec fn energy_saved(request: Request, end: Moment) -> Int {
  seconds = match request.status {
    :confirmed(off) => (end - off.at).seconds()
    :restored(off, on) => min(on.at - off.at, end - off.at).seconds()
    else => 0
  }

  request.power.units * max(0, seconds)
}

// When the item was off, up to `end`.
fn time_off(request: Request, end: Moment) -> (Moment, Moment)? {
  (from, to) = match request.status {
    :confirmed(off) => (off.at, end)
    :restored(off, on) => (off.at, min(on.at, end))
    else => return none
  }

  // The clock may have been set back in between.
  if from < to { (from, to) } else { none }
}

// Dawdling over switching an item back on earns nothing once the event has ended.
pub proof fn a_late_restore_earns_no_more(request: Request, off: Stamp, on: Stamp, end: Moment) {
  require on.at >= end
  claim earned(Request { ..request, status: :restored(off, on) }, end)
    == earned(Request { ..request, status: :confirmed(off) }, end)
}
