// How a run is refused.

// Each problem is a line for the user. One that's in a file begins with that file's name, and the
// others are about an option, or the logs as a whole.
pub data Refused { problems: List<Text> }

// What's wrong with one value, in a cell or an option. It doesn't yet say which file or line.
pub data BadValue { message: Text }

// `name` is the column or the option that was given the value.
pub fn bad_value(name: Str, value: Str, reason: Str) -> BadValue {
  BadValue { message: "{name} \"{value}\" {reason}" }
}

// An option's value has no file or line to add.
pub fn BadValue.refusal(self) -> Refused { Refused { problems: [@message] } }
