// Goals in the form that the rest of the package works with, where a class is a position.

pub type Rule = limit(Limit) | ratio(Ratio)

pub data Limit { class: Size, seconds: F64 }

// The wait of `first` is to the wait of `second` as `first_part` is to `second_part`.
pub data Ratio { first: Size, second: Size, first_part: Part, second_part: Part }

pub type Part = Int where it >= 1
