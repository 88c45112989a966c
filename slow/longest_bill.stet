// Runs the built server with the whole quota of adjustments on one bill. It takes over a minute, so
// the gate leaves it out. README.md says how to run it.
import ../test/support/one_apartment

fn main() { one_apartment.check_correction(months: 10_000) }
