// How a run is refused.

// Each problem is a line for the user. One that's in a file begins with that file's name, and the
// others are about an option, or the logs as a whole.
pub data Refused { problems: List<Text> }

// `name` is the column or the option that was given the value.
pub fn bad_value(name: Str, value: Str, reason: Str) -> Text { "{name} \"{value}\" {reason}" }

pub fn bad_option(option: Str, value: Str, reason: Str) -> Refused {
  Refused { problems: [bad_value(option, value, reason)] }
}
