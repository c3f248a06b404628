// Goals in the form that the rest of the package works with, where a class is a position.

pub type Rule = limit(Limit) | ratio(Ratio) | on_time(OnTime)

pub data Limit { class: Size, seconds: F64 }

// The wait of `first` is to the wait of `second` as `first_part` is to `second_part`.
pub data Ratio { first: Size, second: Size, first_part: Part, second_part: Part }

pub fn Ratio.other_side(self, class: Size) -> Size {
  if class == @first { @second } else { @first }
}

// At most the `missed` part of the class's jobs may be late or dropped.
pub data OnTime { class: Size, missed: F64 }

pub type Part = Int where it >= 1

// Whether it names only the first `class_count` classes.
pub spec fn Rule.is_about(self, class_count: Int) -> Bool {
  match self {
    :limit(limit) => limit.class < class_count
    :ratio(ratio) => ratio.first < class_count and ratio.second < class_count
    :on_time(goal) => goal.class < class_count
  }
}

// An exact wait, in any unit. Its numbers can be of any size.
pub spec data Wait { numerator: Int, denominator: Int }

// A choice of wait for each class. Any class past the end of the list has a wait of 1.
pub spec data Waits { by_class: List<Wait> }

pub spec fn Waits.of(self, class: Int) -> Wait {
  @by_class.get(class) else Wait { numerator: 1, denominator: 1 }
}

pub spec fn Wait.is_positive(self) -> Bool { @numerator > 0 and @denominator > 0 }

// Whether both waits are above 0, and `first` is to `second` as `first_part` is to `second_part`.
pub spec fn are_in_ratio(first: Wait, second: Wait, first_part: Int, second_part: Int) -> Bool {
  opaque
  first.is_positive()
    and second.is_positive()
    and first.numerator * second.denominator * second_part
      == second.numerator * first.denominator * first_part
}

pub spec fn Waits.satisfy(self, rules: [Rule]) -> Bool {
  every wait in @by_class { wait.is_positive() } and every rule in rules {
    if rule is :ratio(ratio) {
      are_in_ratio(@of(ratio.first), @of(ratio.second), ratio.first_part, ratio.second_part)
    }
  }
}
