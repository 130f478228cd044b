// How many a pot is for, and how large that makes it.

pub type People = Int where 1 <= it <= 24, "Enter a whole number from 1 to 24."
