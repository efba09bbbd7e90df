// What a plan means for one dish.
import ./dish { Keeps }
import ./plan { Bake }

// What would get a dish into the plan as it stands: a longer wait, or one of these temperatures.
// `is_too_late` says that no oven can now be ready soon enough, even with no other dish in the way.
pub data Advice { keeps: Keeps? = none, temperatures: List<Int> = [], is_too_late: Bool = false }

// `too_long` has how many minutes earlier the kitchen would have to open. `cut_short` is for a dish
// that was inside when its oven was removed.
pub type Reason =
  | set_aside
  | no_ovens
  | too_big
  | too_tall
  | too_hot
  | too_long(minutes: Int)
  | no_room(Advice)
  | cut_short(minutes_had: Int, minutes: Int)

// `already_baked` is for a dish that had come out when its oven was removed.
pub type Outcome = baked(Bake) | already_baked(came_out: Moment) | left_out(Reason)

pub fn Outcome.bake(self) -> Bake? {
  match self {
    :baked(bake) => bake
    :already_baked(_) | :left_out(_) => none
  }
}

// Whether the dish has been in an oven that was then removed.
pub fn Outcome.has_lost_its_oven(self) -> Bool {
  self is :already_baked(_) | :left_out(:cut_short(_, _))
}
