// Holds a call on paths to a time and to 2 GB.
import livegc { Error }
import tasks

// Reaching the limit on a call's work takes a few seconds. This leaves room for a busy machine.
pub const some_seconds = 20s

pub fn run_within<T: Owned + Copy>(
  time: Duration,
  name: Str,
  work: concurrent fn() -> T fails Error,
) -> T fails Error {
  limits = tasks.Limits { cpu: :total(time), memory: 2 << 30 }
  tasks.isolated(limits: limits, work) catch tasks.StopReport(report) {
    Log.line("{name}: {report}")
    panic("a call went over its limits")
  }
}
