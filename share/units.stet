// Power and energy, which are exact to a tenth, and how long an item may be off.

pub type Kilowatts = Decimal(1)
pub type KilowattHours = Decimal(1)

// The size of one item's cut, or of a target.
pub type Power = Kilowatts where 0 < it <= 500_000, "Enter from 0.1 to 500,000 kW."

// The longest that an item may be off.
pub type Hours = Int where 1 <= it <= 72, "Enter a whole number of hours from 1 to 72."

pub fn kw(power: Kilowatts) -> Text { "{from_tenths(power.units)} kW" }
pub fn kwh(energy: KilowattHours) -> Text { "{from_tenths(energy.units)} kWh" }

fn from_tenths(tenths: Int) -> Text {
  whole = (tenths / 10).with_commas()
  if tenths % 10 == 0 { whole } else { "{whole}.{tenths % 10}" }
}

expect kw(0) == "0 kW" and kw(0.5) == "0.5 kW" and kw(1200) == "1,200 kW"
