// The words that both the server and the page use.
import ./outcome { Reason }

pub fn length(minutes: Int) -> Text {
  if minutes <= 90 { return "{minutes} min" }
  if minutes % 60 == 0 { "{minutes / 60} h" } else { "{minutes / 60} h {minutes % 60} min" }
}

expect [90, 91, 120].map(length) == ["90 min", "1 h 31 min", "2 h"]

pub fn reason(why: Reason) -> Text {
  match why {
    :set_aside => "A steward has set it aside."
    :no_ovens => "No ovens are listed yet."
    :too_big => "Its pan is bigger than any oven's racks."
    :too_tall => "It's tall, and no oven that's big and hot enough has a second rack to take out."
    :too_hot => "No oven that holds its pan gets hot enough."
    :too_long(minutes) => "The kitchen would have to open {length(minutes)} earlier."
    :no_room(_) => "No room was found at its temperatures, close enough to the meal."
    :cut_short(had, minutes) =>
      "It had {had} of its {minutes.with_noun("minute", "minutes")} when its oven was removed."
  }
}

// Why a change that hasn't been saved would leave its dish out.
pub fn warning(why: Reason) -> Text {
  match why {
    :too_long(_) => "It would be too long for the kitchen's hours. {reason(why)}"
    :no_room(advice) if advice.is_too_late => "It would be too late to have it ready in time."
    else => reason(why)
  }
}
