// What the steward has to offer for one meal.

// The longest day, which is the one when the clocks go back.
pub type MinutesOpen = Int where 1 <= it <= 25 * 60

// `minutes_open` is how long before the serving time the first oven may be switched on.
pub data Kitchen { minutes_open: MinutesOpen }
