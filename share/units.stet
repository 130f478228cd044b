// What an amount is measured in, and how finely a kitchen can measure that.
import ./amount { Amount, Point }

// A step that a suggestion can be rounded to, in thousandths of its unit.
pub type Measure = Int where 1 <= it <= 5_000

// `reach_percent` is how far past a rejected amount the right one is likely to be. Twice the chili
// is a fair experiment, but twice the oven's heat isn't.
pub table Scale | coarse: Measure | fine: Measure | finest: Measure | reach_percent: u8 {
  counted       | 1_000           | 500           | 250             | 70
  spooned       | 250             | 125           | 10              | 100
  weighed       | 5_000           | 1_000         | 100             | 50
  bulk          | 100             | 50            | 10              | 50
  minutes       | 1_000           | 500           | 250             | 25
  hours         | 250             | 125           | 10              | 25
  degrees       | 5_000           | 1_000         | 500             | 10
}

pub table Unit | singular: Str | plural: Str | scale: Scale {
  piece        | ""            | ""          | :counted
  pinch        | "pinch"       | "pinches"   | :counted
  teaspoon     | "tsp"         | "tsp"       | :spooned
  tablespoon   | "tbsp"        | "tbsp"      | :spooned
  cup          | "cup"         | "cups"      | :spooned
  gram         | "g"           | "g"         | :weighed
  kilogram     | "kg"          | "kg"        | :bulk
  milliliter   | "ml"          | "ml"        | :weighed
  liter        | "liter"       | "liters"    | :bulk
  ounce        | "oz"          | "oz"        | :counted
  pound        | "lb"          | "lb"        | :spooned
  minute       | "minute"      | "minutes"   | :minutes
  hour         | "hour"        | "hours"     | :hours
  celsius      | "°C"          | "°C"        | :degrees
  fahrenheit   | "°F"          | "°F"        | :degrees
}

pub fn Unit.is_time_or_heat(self) -> Bool { @scale is :minutes | :hours | :degrees }

// Writes an amount with its unit, as in "1½ cups".
pub fn Unit.show(self, amount: Amount) -> Text { @show_point(amount.point()) }

pub fn Unit.show_point(self, point: Point) -> Text {
  word = if 0 < point.thousandths <= 1_000 { @singular } else { @plural }
  if word.is_empty() { "{point}" } else { "{point} {word}" }
}
