// An amount as a cook writes it, such as 2, 0.75 or 1½.
import json { Json }

// Amounts are whole numbers of thousandths, so comparing two of them never rounds.
pub const one = 1_000
pub const most = 9_999 * one

pub type Thousandths = Int where 0 <= it <= most
pub data Amount { thousandths: Thousandths }

// Only rewrites can take what was tasted this far, and a Point that's here stands for all beyond.
pub const off_the_scale = most * 24 * 24 + 1

// A place on a chart, or the end of a range. What was tasted in a small pot can come to more than
// any Amount in a large one.
pub data Point { thousandths: Int } where 0 <= thousandths <= off_the_scale

pub Point is Json

pub fn Amount.point(self) -> Point { Point { thousandths: @thousandths } }

// A third is kept to the nearest thousandth.
table Fraction   | sign: Str | thousandths: Int {
  eighth         | "⅛"       | 125
  quarter        | "¼"       | 250
  third          | "⅓"       | 333
  three_eighths  | "⅜"       | 375
  half           | "½"       | 500
  five_eighths   | "⅝"       | 625
  two_thirds     | "⅔"       | 667
  three_quarters | "¾"       | 750
  seven_eighths  | "⅞"       | 875
}

pub Amount is Shown {
  fn text(self) -> Text { "{@point()}" }
}

pub Point is Shown {
  fn text(self) -> Text {
    (whole, part) = (@thousandths / one, @thousandths % one)
    if @thousandths == off_the_scale { return "{whole}+" }
    if part == 0 { return "{whole}" }
    if Fraction.all.first_where(it => it.thousandths == part) is some(fraction) {
      return if whole == 0 { "{fraction.sign}" } else { "{whole}{fraction.sign}" }
    }

    if part % 100 == 0 { return "{whole}.{part / 100}" }
    if part % 10 == 0 { return "{whole}.{(part / 10).zero_pad(2)}" }
    "{whole}.{part.zero_pad(3)}"
  }
}

pub Amount is FromText {
  misfit = "must be an amount up to 9999, such as 2, 1.5 or 1 1/2"

  fn read(text: Str) -> Amount? {
    typed = text.trim()
    thousandths = try (read_decimal(typed) else read_with_sign(typed) else read_with_slash(typed))
    Amount { thousandths: try Thousandths.of(thousandths) }
  }
}

type Digits = Int where 0 <= it <= 9_999

fn read_digits(text: Str) -> Digits? { Digits.of(try text.parse_digits(10)) }

// The whole number before a fraction may be left out.
fn read_whole(text: Str) -> Digits? {
  if text.is_empty() { 0 } else { read_digits(text) }
}

// Reads "2", "1.5", ".5" or "1,5". It refuses "1,500", which could mean two different amounts.
fn read_decimal(text: Str) -> Int? {
  (whole, some(places)) =
    text.cut(if text.has(',') { ',' } else { '.' }) else return (try read_digits(text)) * one

  place_value = match places.size {
    1 => 100
    2 => 10
    3 if not text.has(',') => 1
    else => return none
  }

  (try read_whole(whole)) * one + (try read_digits(places)) * place_value
}

// Reads "½" or "1½".
fn read_with_sign(text: Str) -> Int? {
  for fraction in Fraction.all {
    whole = text.strip_suffix(fraction.sign) else continue
    return (try read_whole(whole.trim())) * one + fraction.thousandths
  }

  none
}

// Reads "1/2" or "1 1/2". It refuses "11/2", which is far likelier a lost space than five and a
// half.
fn read_with_slash(text: Str) -> Int? {
  (before_slash, some(after_slash)) = text.cut('/') else return none
  (whole, top) = match before_slash.cut(' ') {
    (first, some(second)) => (try read_digits(first), try read_digits(second.trim()))
    (only, none) => (0, try read_digits(only))
  }

  bottom = try read_digits(after_slash)
  if top >= bottom { return none }
  whole * one + (top * one + bottom / 2) / bottom
}
