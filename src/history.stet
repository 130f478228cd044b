// What past meals say about an amount.
import ./state { Meal, Verdicts }

// The founder has the first seat. The second is empty until their partner joins.
pub type Seat = first | second

pub data PastMeal { id: Text, meal: Meal, first: Verdicts, second: Verdicts }
