import sim
import tasks

test "groups are refused unless each parent has two halves, and their errors fit their bands" {
  parents = Group { band: band(8.0), regions: 2, error: 17.0 }
  halves = Group { band: band(0.5), regions: 4, error: 3.0 }
  (before, after) = each(
    (parents, halves),
    (parents, Group { ..halves, regions: 5 }),
    (parents, Group { ..halves, error: 1.9 }),
    (Group { ..parents, error: 32.0 }, halves),
    (Group { ..parents, is_settled: true }, halves),
    (Group { ..parents, regions: 0 }, Group { band: 0 }),
  )
  is_right = before == parents and after == halves
  if not is_right { sim.allow_panics(1) }
  is_recorded = tasks.isolated(() => {
    var receipt = Receipt()
    receipt.record_groups([before], [after])
    receipt.halved == 2
  }) catch _ {
    false
  }

  expect is_recorded == is_right
}
