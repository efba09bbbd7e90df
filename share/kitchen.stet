// What the steward has to offer for one meal. A form shows the message that follows each `where`.

pub const max_ovens = 8
pub const longest_side = 200

// In minutes. It's the day when the clocks go back.
pub const longest_day = 25 * 60

// Temperatures and lengths are in the meal's measures.
pub type Temperature = Int where 50 <= it <= 575, "Enter a temperature that's on an oven's dial."
pub type Length = Int where 1 <= it <= longest_side, "Enter a whole number from 1 to 200."

pub type OvenName = Text
  where not it.is_blank() and it.char_count() <= 40, "Name the oven, in up to 40 characters."

pub type RackCount = Int where 1 <= it <= 8, "An oven can have from 1 to 8 racks."
pub type HeatingTime = Int where 1 <= it <= 120, "Enter from 1 to 120 minutes."

// `width` and `depth` are each rack's. `preheat_minutes` is how long the oven takes from cold, and
// `change_minutes` is how long it stands empty between two temperatures.
pub data Oven {
  name: OvenName,
  racks: RackCount = 2,
  width: Length,
  depth: Length,
  hottest: Temperature,
  preheat_minutes: HeatingTime = 15,
  change_minutes: HeatingTime = 10,
}

pub type MinutesOpen = Int where 1 <= it <= longest_day

// `minutes_open` is how long before the serving time the first oven may be switched on.
pub data Kitchen { minutes_open: MinutesOpen, ovens: Map<Int, Oven> = Map() }
