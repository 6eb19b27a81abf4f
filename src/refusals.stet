// How a run is refused.

// Each problem is a line for the user. One that's in a file begins with that file's name, and the
// others are about an option, or the logs as a whole.
pub data Refused { problems: List<Text> }
