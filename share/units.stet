// What an amount is measured in, and how finely a kitchen can measure that.
import ./amount { Amount }

pub type Scale = counted | spooned | weighed | bulk | minutes | hours | degrees

pub table Unit | singular: Str | plural: Str | scale: Scale {
  piece        | ""            | ""          | :counted
  pinch        | "pinch"       | "pinches"   | :counted
  teaspoon     | "tsp"         | "tsp"       | :spooned
  tablespoon   | "tbsp"        | "tbsp"      | :spooned
  cup          | "cup"         | "cups"      | :spooned
  gram         | "g"           | "g"         | :weighed
  kilogram     | "kg"          | "kg"        | :bulk
  milliliter   | "ml"          | "ml"        | :weighed
  liter        | "liter"       | "liters"    | :bulk
  ounce        | "oz"          | "oz"        | :counted
  pound        | "lb"          | "lb"        | :spooned
  minute       | "minute"      | "minutes"   | :minutes
  hour         | "hour"        | "hours"     | :hours
  celsius      | "°C"          | "°C"        | :degrees
  fahrenheit   | "°F"          | "°F"        | :degrees
}

pub fn Unit.is_time_or_heat(self) -> Bool { @scale is :minutes | :hours | :degrees }

// Writes an amount with its unit, as in "1½ cups".
pub fn Unit.show(self, amount: Amount) -> Text {
  word = if 0 < amount.thousandths <= 1_000 { @singular } else { @plural }
  if word.is_empty() { "{amount}" } else { "{amount} {word}" }
}
