// The units that a meal is planned in. Its numbers are saved as they're typed, and never converted,
// so a temperature in the plan is exactly one that a cook wrote.
import calls

pub table Measures | degrees: Str | length: Str | coolest: Int | hottest: Int {
  metric           | "°C"         | "cm"        | 50           | 300
  us               | "°F"         | "in"        | 150          | 575
}

pub fn Measures.heat(self, temperature: Int) -> Text { "{temperature} {@degrees}" }

pub fn Measures.area(self, width: Int, depth: Int) -> Text { "{width} × {depth} {@length}" }

// Refuses a temperature that's off the dial, as one in the other scale often is.
pub fn Measures.check_temperature(self, temperature: Int) {
  if temperature < @coolest or temperature > @hottest {
    range = "{@coolest} to {@heat(@hottest)}"
    fail calls.invalid("{@heat(temperature)} isn't on the dial, which runs from {range}.")
  }
}
