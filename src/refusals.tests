// What the other tests expect of a refusal.
import server/scenarios { CommandResult }

pub const one_line = "a quote isn't closed on this line, and a row has to be on one line"

pub fn problems_of<T>(read: fn() -> T fails Refused) -> List<Text> {
  _ = read() catch refused { return refused.problems }
  []
}

pub fn refusal(stderr: Str) -> CommandResult { CommandResult { exit_code: 2, stderr } }
