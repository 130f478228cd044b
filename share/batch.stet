// How many a pot is for, and how large that makes it.

pub type People = Int where 1 <= it <= 24, "Enter a whole number from 1 to 24."

// The fraction `people / serves`, where `serves` is what the recipe said at the time.
pub data Batch { people: People, serves: People }

// The pot that a recipe's written amounts make.
pub fn Batch.single(serves: People) -> Batch { Batch { people: serves, serves } }

pub fn Batch.is_same_size(self, other: Batch) -> Bool {
  Int(@people) * other.serves == Int(other.people) * @serves
}
