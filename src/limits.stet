// What a node may use in one tick. These end a run whose node is stuck in a loop.
import cli

// Each command that runs nodes takes these as options, and the comments beside them are its help.
pub data Limits {
  timeout: Timeout = 10s,     // the real time that a node has to finish a tick
  output_mb: Megabytes = 16,  // the megabytes that a node may write in a tick
}

pub type Timeout = Duration where it > 0s, "has to be more than 0s"
pub type Megabytes = Int where it >= 1, "has to be at least 1"

pub Limits is cli.Cli {
  timeout as "--timeout DURATION", output_mb as "--max-output MB"
}

pub const default_limits = Limits {}

pub fn Limits.allows(self, byte_count: Int) -> Bool { byte_count.ceil_div(1_000_000) <= @output_mb }
