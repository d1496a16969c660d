// Halves the regions of a pile, a row of them at a time, as region's Sampler would one by one.
import ./pile { Grade, Layout, Packed, Pile, axis_in, grade_of, half_width_of, label, round_up }
import ./region { Region, max_magnitude, share_of_change }
import ./row_rule { RowRule }
import ./rows { Lane, Row, lanes, larger, ones, row, zeros }
import ./term { Term }

type Words = [u64; lanes]

// The lower or the upper halves of a row of regions.
data Halves {
  words: [Words; 2] = [[0; lanes]; 2],
  middles: List<Row> = [],  // A row for each axis.
  value: Row = zeros,
  error: Row = zeros,
  axis: Row = zeros,  // Where to halve it, or `settled`.
  grade: Words = [0; lanes],
}

const settled = -1.0

// Each thread has its own.
pub type PileSampler {
  rule: RowRule = RowRule(),
  half_widths: List<Row> = [],  // A row for each axis.
  halves: [Halves; 2] = [Halves {}, Halves {}],
}

pub fn PileSampler.new() -> PileSampler { PileSampler {} }

// Passes each half to `keep`, with its grade and error. A region that rows can't halve is put in
// `refused` instead. Returns the exact sum of the errors of those that were halved.
pub inline fn PileSampler.halve(
  edit self,
  term: Term,
  pile: Pile,
  edit refused: List<Region>,
  keep: fn(Packed, Grade, F64),
) -> F64 {
  require not pile.is_settled(), term.domain.size == pile.layout.dimensions

  @rule.set_function(term.integrand, pile.layout.dimensions)
  @half_widths.grow_to(pile.layout.dimensions, zeros)
  for edit half in @halves { half.middles.grow_to(pile.layout.dimensions, zeros) }

  var parents_error = 0.0
  for parents in pile.regions.chunks(lanes) {
    is_done = @halve_row(term, pile.layout, parents)
    for k, parent in parents {
      if ((is_done >> k) & 1) == 0 {
        refused.push(pile.unpack(parent))
        continue
      }

      parents_error += pile.error(parent.second)
      for half in @halves {
        packed = Packed { value: half.value[k], first: half.words[0][k], second: half.words[1][k] }
        keep(packed, Int(half.grade[k]), half.error[k])
      }
    }
  }

  parents_error
}

// Fills in `halves`, and returns a bit for each lane in which they're valid.
simd fn PileSampler.halve_row(edit self, term: Term, layout: Layout, parents: [Packed]) -> u64 {
  require 1 <= parents.size <= lanes

  // Spare lanes repeat the last region, so that they need no more terms of a series than it does.
  var words = [[u64(0); lanes]; 2], value = zeros
  for k in 0..lanes {
    parent = parents[min(k, parents.size - 1)]
    (value[k], words[0][k], words[1][k]) = (parent.value, parent.first, parent.second)
  }

  volume = @split(term, layout, words)
  @rule.set_half_widths(@half_widths[..layout.dimensions])
  for side in 0..2 { @measure(side, term, volume) }

  // A pair of rules can agree by accident, so the halves are also compared with their parent.
  doubt = row(k => share_of_change * (@halves[0].value[k] + @halves[1].value[k] - value[k]).abs())
  var is_done: u64 = (u64(1) << lanes) - 1
  for edit half in @halves { is_done &= half.finish(doubt) }
  is_done
}

// Sets the halves' codes and sides. Returns their volume, which is 0 if they're too fine for codes.
inline fn PileSampler.split(edit self, term: Term, layout: Layout, words: [Words; 2]) -> Row {
  var moves = [[u64(0); lanes]; 2], volume = ones
  for axis, bounds in term.domain {
    (field, width) = (layout.field(axis), bounds.high - bounds.low)
    (word, labels) = (words[field.word], words[1])
    edit moved = moves[field.word]
    var half_width = zeros, lower = zeros, upper = zeros
    for k in 0..lanes {
      code = layout.code(word[k], field)
      step = if axis_in(labels[k]) == u64(axis) { half_width_of(code) >> 1 } else { 0 }
      moved[k] |= step <<% field.shift
      share = layout.fraction(half_width_of(code) -% step)
      volume[k] *= share + share
      half_width[k] = width * share
      lower[k] = bounds.low + width * layout.fraction(code -% step)
      upper[k] = bounds.low + width * layout.fraction(code +% step)
    }

    @half_widths[axis] = half_width
    @halves[0].middles[axis] = lower
    @halves[1].middles[axis] = upper
  }

  // A step is less than its code's lowest bit, so nothing carries from one code into the next.
  for k in 0..lanes {
    @halves[0].words[0][k] = words[0][k] -% moves[0][k]
    @halves[0].words[1][k] = words[1][k] -% moves[1][k]
    @halves[1].words[0][k] = words[0][k] +% moves[0][k]
    @halves[1].words[1][k] = words[1][k] +% moves[1][k]
  }

  row(k => if (moves[0][k] | moves[1][k]) == 0 { 0.0 } else { volume[k] })
}

inline fn PileSampler.measure(edit self, side: Size, term: Term, volume: Row) {
  edit half = @halves[side]
  dimensions = term.domain.size
  estimates = @rule.estimate(half.middles[..dimensions])

  // This is region's rounding_noise.
  var reach = zeros, width = zeros
  for axis, bounds in term.domain {
    for k in 0..lanes {
      reach[k] += larger(half.middles[axis][k].abs(), half.middles[axis][k] - bounds.low)
      width[k] += @half_widths[axis][k]
    }
  }

  scale = term.scale()
  for k in 0..lanes {
    (lowest, highest) = (estimates.lowest[k], estimates.highest[k])
    from_sums = 16.0 * F64(dimensions) * F64.epsilon() * larger(lowest.abs(), highest.abs())
    noise = from_sums + (highest - lowest) * (F64.epsilon() * (reach[k] / width[k] + 1.0))
    half.value[k] = estimates.mean[k] * volume[k] * scale
    half.error[k] = larger(estimates.gap[k], noise) * volume[k] * scale.abs()
    half.axis[k] = if estimates.gap[k] > noise { estimates.axis[k] } else { settled }
  }
}

// Adds the doubt, and labels the words. Returns a bit for each lane that a pile can hold.
inline fn Halves.finish(edit self, doubt: Row) -> u64 {
  var fits: u64 = 0
  for k in 0..lanes {
    is_in_range = (@value[k].abs() <= max_magnitude)
      & (pile.min_error <= @error[k])
      & (@error[k] <= max_magnitude)
    fits |= if is_in_range { u64(1) << k } else { 0 }
  }

  for k in 0..lanes {
    is_settled = @axis[k] == settled
    @error[k] = round_up(if is_settled { @error[k] } else { @error[k] + doubt[k] })
    @words[1][k] = label(@words[1][k], rows.to_whole(larger(@axis[k], 0.0)), @error[k])
    @grade[k] = u64(grade_of(@error[k], is_settled))
  }

  fits
}
