import ./pilot { should_seal }
import ./sailors { sail }

test "each entry of the log follows from the one before" {
  seed = each(1, 2, 3)
  voyage = sail(u16(seed), [40], should_seal)
  log = voyage.log
  expect log[0].change == :launched and totals_of(log).popped > 10
  for at in 1..log.size {
    (before, entry) = (log[at - 1], log[at])
    expect before.ms <= entry.ms and before.meters <= entry.meters <= voyage.meters
    match entry.change {
      :launched => panic("a voyage is launched once")
      :sealed(circle) => expect entry.circles == before.circles + [circle]
      :popped(circle, adrift) => {
        kept = before.circles.filter(other => other != circle and not adrift.has(other))
        expect kept.size == entry.circles.size and kept.all(other => entry.circles.has(other))
        expect kept.size + 1 + adrift.size == before.circles.size
      }
    }
  }
}
