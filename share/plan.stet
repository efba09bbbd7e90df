// A plan says where, when and how hot each dish bakes. Its times are minutes from the serving time,
// so -45 is three quarters of an hour before the meal, and a bake moves with the meal until it
// has gone in.
import ./kitchen { Length, RackCount, Temperature, longest_day, longest_side }

pub type Minute = Int where -longest_day <= it <= longest_day
pub type Offset = Int where 0 <= it <= longest_side

// Racks are numbered from 1 at the top. `left` and `back` are measured from a rack's back left
// corner, and `width` and `depth` are the pan's as it lies there.
pub data Spot {
  rack: RackCount,
  left: Offset,
  back: Offset,
  width: Length,
  depth: Length,
  is_tall: Bool,
}

// `minutes_over` is how much longer the dish waits than its cook allows, as a steward agreed.
pub data Bake {
  oven_id: Int,
  temperature: Temperature,
  goes_in: Minute,
  comes_out: Minute,
  is_alone: Bool,
  spot: Spot,
  minutes_over: Int = 0,
}

// By dish id. A dish that isn't here has been left out.
pub type Plan = Map<Int, Bake>

pub fn Bake.minutes(self) -> Int { @comes_out - @goes_in }

pub fn Bake.is_in_at(self, minute: Int) -> Bool { @goes_in <= minute < @comes_out }

// Returns none if that's more than a day from the meal.
pub fn Bake.moved_by(self, minutes: Int) -> Bake? {
  Bake {
    ..self,
    goes_in: try Minute.of(@goes_in + minutes),
    comes_out: try Minute.of(@comes_out + minutes),
  }
}
