// The units that a meal is planned in. Its numbers are saved as they're typed, and never converted,
// so a temperature in the plan is exactly one that a cook wrote.

pub table Measures | degrees: Str | length: Str | coolest: Int | hottest: Int {
  metric           | "°C"         | "cm"        | 50           | 300
  us               | "°F"         | "in"        | 150          | 575
}

pub fn Measures.heat(self, temperature: Int) -> Text { "{temperature} {@degrees}" }

pub fn Measures.area(self, width: Int, depth: Int) -> Text { "{width} × {depth} {@length}" }
