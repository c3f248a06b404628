// Guesses at the headroom that an on-time goal needs, for a class whose reports don't show how long
// its jobs take. The guess goes by the total, so it has to follow the total when that changes.

import ./period { Period }

// A guess is at most this part of the class's first weight when it's made.
const largest_guess = 0.15

// If the total then falls, it only counts for up to this part of the new first weight.
const widest_guess = 2.0 * largest_guess

pub type UntimedGuess {
  // What setup would give the class at the current total.
  first_weight: F64,
  // What's left of the guess, once jobs have shown that less will do. It's 0 if there's none.
  headroom: F64 = 0.0,
}

pub fn UntimedGuess.new(first_weight: Int) -> UntimedGuess {
  UntimedGuess { first_weight: F64(first_weight) }
}

// All of it but the first weight.
pub spec fn UntimedGuess.learned(self) -> UntimedGuess {
  UntimedGuess { ..self, first_weight: 0.0 }
}

pub fn UntimedGuess.set_first_weight(edit self, weight: Int) { @first_weight = F64(weight) }

// Makes the guess from a period in which the class's first jobs finished, and returns it.
pub fn UntimedGuess.make(edit self, period: Period, deadline: F64) -> F64 {
  // The jobs can't have taken longer than the period, so a long deadline calls for less.
  jobs = max(period.completions, 1.0)
  @headroom = @first_weight * min(period.seconds / jobs / deadline, largest_guess)
  @headroom
}

// Returns a model's `headroom`, fitted to the current total.
//
// A guess from a far larger total may ask for more weight than there now is. A rare class would
// then hold only its minimum, and never show that it needs less. So until a job is missed, the
// headroom follows the total down, and it always follows it back up.
pub fn UntimedGuess.fit(self, headroom: F64, has_missed_none: Bool) -> F64 {
  most = widest_guess * @first_weight
  cut = if @headroom > most and has_missed_none { min(headroom, most) } else { headroom }
  max(cut, min(@headroom, most))
}

// Takes a headroom that jobs have shown to be enough, so that no more than that is restored.
pub fn UntimedGuess.lower_to(edit self, headroom: F64) { @headroom = min(@headroom, headroom) }

pub fn UntimedGuess.forget(edit self) { @headroom = 0.0 }
