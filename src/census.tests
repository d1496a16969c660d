import math
import random

test "each chosen region is counted once, in its band, with its exact error" (seed: Int) {
  var rng = random.new(seed), census = Census()
  for _ in 0..3 {
    var counted = List<Group>()
    for _ in 0..rng.below(4) {
      var grades = [u64(0); lanes], coarse = [u64(0); lanes]
      chosen = u32.wrap(rng.next()) & rows.first_lanes(lanes)
      for k in 0..lanes {
        error = packing.round_up((1.0 + rng.float()).ldexp(rng.choice([-1022, -3, -2, 960]) else 0))
        is_settled = rng.chance(0.3)
        grades[k] = packing.grade_of(error, is_settled, u64(rng.below(2)))
        coarse[k] = packing.label(rng.next(), 15, error)
        if has_lane(chosen, k) {
          counted.push(Group { band: band(error), is_settled, regions: 1, error })
        }
      }

      census.add_row(grades, coarse, chosen)
    }

    groups = census.take_groups()
    expect groups.sum(group => group.regions) == counted.size
    for one in counted { expect total_like(one, groups) == total_like(one, counted) }
  }
}

fn total_like(one: Group, groups: [Group]) -> (Int, F64) {
  alike = groups.filter(it => it.band == one.band and it.is_settled == one.is_settled)
  (alike.sum(it => it.regions), math.exact_sum(alike.map(it => it.error)))
}
