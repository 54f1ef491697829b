// A chain of rules takes about as long to refuse backward as forward. This compares times, so run
// it on a quiet machine: stet build slow/either_order.stet -o tmp/order && tmp/order
import ../timed/rule_order { refuse_a_chain }

fn main() {
  for (limit, count) in [(7s, 5_000), (14s, 20_000)] {
    (forward, backward) = (best_time(limit, count, false), best_time(limit, count, true))
    Console.print("{count} rules: {forward} forward, {backward} backward")
    if max(forward, backward) * 2 > min(forward, backward) * 3 {
      panic("one order took over half as long again as the other")
    }
  }
}

fn best_time(limit: Duration, count: Size, is_backward: Bool) -> Duration {
  var best = limit
  for _ in 0..3 {
    start = Clock.monotonic()
    refuse_a_chain(limit, count, is_backward)
    best = min(best, Clock.monotonic() - start)
  }

  best
}
