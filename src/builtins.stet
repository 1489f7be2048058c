// The functions that every model has, by what they do to dimensions.

pub type Behavior =
  | pure_numbers  // Takes pure numbers, and returns one.
  | matching      // Takes any one dimension, and returns it.
  | angle         // Takes any one dimension, and returns a pure number.
  | logical       // Only compares each argument with 0, which any dimension allows.
  | root(Int)
  | power
  | choice    // Takes a condition, and then two values that match.
  | rounding  // Returns its first argument's dimension. The second is a count of digits.

pub data Builtin { behavior: Behavior, fewest_arguments: Size = 1, most_arguments: Size? = 1 }

pub fn Builtin.accepts(self, count: Size) -> Bool {
  @fewest_arguments <= count <= (@most_arguments else count)
}

pub fn builtin(name: Str) -> Builtin? {
  match name {
    "exp" | "ln" | "log2" | "log10" | "sin" | "cos" | "tan" | "asin" | "acos" | "atan" | "sinh"
      | "cosh" | "tanh" => Builtin { behavior: :pure_numbers }
    "log" => Builtin { behavior: :pure_numbers, most_arguments: 2 }
    "abs" | "floor" | "ceil" => Builtin { behavior: :matching }
    "min" | "max" | "sum" | "mean" | "hypot" => Builtin {
      behavior: :matching,
      most_arguments: none,
    }
    "mod" => exactly(2, :matching)
    "atan2" => exactly(2, :angle)
    "sign" | "not" => Builtin { behavior: :logical }
    "and" | "or" => Builtin { behavior: :logical, most_arguments: none }
    "sqrt" => Builtin { behavior: :root(2) }
    "cbrt" => Builtin { behavior: :root(3) }
    "pow" => exactly(2, :power)
    "if" => exactly(3, :choice)
    "round" => Builtin { behavior: :rounding, most_arguments: 2 }
    else => none
  }
}

fn exactly(count: Size, behavior: Behavior) -> Builtin {
  Builtin { behavior, fewest_arguments: count, most_arguments: count }
}
