// How many a pot is for, and how large that makes it.
import big { Nat }

pub type People = Int where 1 <= it <= 24, "Enter a whole number from 1 to 24."

// The fraction `people / serves` of the pot that the written amounts made at the time. `serves` and
// `growth` are what the recipe had then.
pub data Batch { people: People, serves: People, growth: Growth? = none }

// The pot that a recipe's written amounts make.
pub fn Batch.single(serves: People, growth: Growth? = none) -> Batch {
  Batch { people: serves, serves, growth }
}

// How often a recipe has been rewritten, which has made its pot `top / bottom` of what it first
// was. A recipe that never has been has none. Serves can be corrected between rewrites, so their
// batches needn't cancel out, and no Int is large enough.
pub data Growth { rewrites: Int, top: Factor, bottom: Factor }

// How many rewrites its recipe had had.
pub fn Batch.rewrites(self) -> Int { @growth?.rewrites else 0 }

// The growth of a recipe that's rewritten for this batch.
pub fn Batch.as_growth(self) -> Growth {
  Growth {
    rewrites: @rewrites() + 1,
    top: Factor { number: @top() },
    bottom: Factor { number: @bottom() },
  }
}

// This batch is `top() / bottom()` of the pot that its recipe was first written for.
pub fn Batch.top(self) -> Nat {
  claim result.value() == @people * grown_by(@growth?.top)

  people = Nat.from_u64(u64(@people))
  if @growth is some(it) { people.mul(it.top.number) } else { people }
}

pub fn Batch.bottom(self) -> Nat {
  claim result.value() == @serves * grown_by(@growth?.bottom)

  serves = Nat.from_u64(u64(@serves))
  if @growth is some(it) { serves.mul(it.bottom.number) } else { serves }
}

pub spec fn grown_by(factor: Factor?) -> Int {
  claim result >= 1

  if factor is some(it) { it.number.value() } else { 1 }
}

pub fn Batch.is_same_size(self, other: Batch) -> Bool {
  if @growth == other.growth {
    return Int(@people) * other.serves == Int(other.people) * @serves
  }

  @top().mul(other.bottom()) == other.top().mul(@bottom())
}

// Whether this isn't the pot that the recipe now makes for the same number, as an earlier meal's
// isn't once Serves has been corrected. `written_for` is the recipe's own batch today.
pub fn Batch.is_another_pot(self, written_for: Batch) -> Bool {
  not @is_same_size(Batch { ..written_for, people: @people })
}

pub type Factor { number: Nat } where not number.is_zero()

// It's sent as bytes, since a Nat's text can't be read back past 5,000 digits.
pub Factor is StandIn {
  fn stand_in(self) -> List<u8> { @number.bytes() }

  fn from_stand_in(take bytes: List<u8>) -> Factor? {
    number = Nat.from_bytes(bytes)
    if number.is_zero() { none } else { Factor { number } }
  }
}
