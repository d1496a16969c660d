// A pile holds regions of one term, with nearly the same error, in 16 or 24 bytes each. A Region
// takes over 100, and its cell is elsewhere in memory.
import ./packing { Layout, Packed, PackedRow, Grade }
import ./region { Region, Spot }
import ./rows { lanes }
import ./rule

// A pile is the unit of a trade, and a term has a partly empty one for each grade. So they're
// small.
pub const pile_size = 256

pub type Pile {
  pub readonly layout: Layout,
  pub readonly grade: Grade,
  used: Size = 0,
  words: List<u64> = [],  // For each region: its value, its coarse word, and any fine word.
}
  claim @used <= @words.size and @used % (if packing.is_fine(@grade) { 3 } else { 2 }) == 0

// The region at this position, for proofs.
pub spec fn Pile.item(self, index: Int) -> Packed {
  if not 0 <= index < @size() { return Packed { value: 0, coarse: 0, fine: 0 } }
  if packing.is_fine(@grade) {
    Packed { value: @words[3 * index], coarse: @words[3 * index + 1], fine: @words[3 * index + 2] }
  } else {
    Packed { value: @words[2 * index], coarse: @words[2 * index + 1], fine: 0 }
  }
}

// The coverage of its first regions.
pub spec fn Pile.coverage_before(self, end: Int, spot: Spot) -> Int {
  range_list(0, end).sum(index => @layout.coverage(@item(index), spot))
}

pub spec fn Pile.coverage(self, spot: Spot) -> Int { @coverage_before(@size(), spot) }

// Whether it has any memory for regions, used or not.
pub spec fn Pile.has_room(self) -> Bool { @words.size > 0 }

pub spec fn Pile.is_like(self, other: Pile) -> Bool {
  @layout == other.layout and @grade == other.grade
}

pub fn Pile.new(layout: Layout, grade: Grade) -> Pile { Pile { layout, grade } }

inline fn Pile.stride(self) -> Int { 2 + Int(packing.is_fine(@grade)) }

pub inline fn Pile.size(self) -> Size {
  if packing.is_fine(@grade) { @used / 3 } else { @used / 2 }
}

pub fn Pile.is_settled(self) -> Bool { packing.is_settled(@grade) }

// The largest error that a region in this pile may have.
pub fn Pile.urgency(self) -> F64 { packing.error_of(@grade, u64.max_value()) }

// The evaluations that halving one of its regions takes.
pub fn Pile.cost(self) -> Int { 2 * rule.sample_count(@layout.dimensions) }

// Makes room for this many regions in all.
pub fn Pile.grow_to(edit self, regions: Size) {
  require @size() <= regions <= pile_size
  claim @has_room() == ((old self).has_room() or regions > 0)
  claim @is_like(old self) and @size() == (old self).size()
  claim every index in 0..@size() { @item(index) == (old self).item(index) }
  claim every spot: Spot { @coverage(spot) == (old self).coverage(spot) }

  @words.reserve_exact(max(regions * @stride() - @words.size, 0))
  @words.grow_to(regions * @stride(), 0)
}

// Returns false if there's no room. The region has to be of this pile's grade.
pub inline fn Pile.push(edit self, region: Packed) -> Bool {
  proved require packing.is_fine(@grade) == (region.fine != 0)
  claim if not result { identical(self, old self) }
  claim @has_room() == (old self).has_room()
  claim @is_like(old self) and @size() == (old self).size() + Int(result)
  claim every index in 0..(old self).size() { @item(index) == (old self).item(index) }
  claim if result { @item(@size() - 1) == region }
  claim if result {
    every spot: Spot {
      @coverage(spot) == (old self).coverage(spot) + @layout.coverage(region, spot)
    }
  }

  at = @used
  if region.fine == 0 {
    if at + 2 > @words.size { return false }
    @used = at + 2
  } else {
    if at + 3 > @words.size { return false }
    @used = at + 3
    @words[at + 2] = region.fine
  }

  @words[at] = region.value
  @words[at + 1] = region.coarse
  true
}

pub inline fn Pile.get(self, index: Size) -> Packed {
  claim result == @item(index)

  words = @words[..@used].chunk(index, @stride())
  Packed { value: words[0], coarse: words[1], fine: if words is [_, _, fine] { fine } else { 0 } }
}

// Reads up to a row of regions from `start` on. Any spare lanes repeat the last one.
pub inline fn Pile.read_row(self, start: Size, edit into: PackedRow) {
  require start < @size()
  claim every k in 0..lanes { into.get(k) == @item(min(start + k, @size() - 1)) }

  count = @size() - start
  if count < lanes {
    for k in 0..count { into.set(k, @get(start + k)) }
    last = @get(start + count - 1)
    for k in count..lanes { into.set(k, last) }
  } else if packing.is_fine(@grade) {
    words = @words[3 * start..][..3 * lanes]
    for k in 0..lanes {
      into.set(k, Packed { value: words[3 * k], coarse: words[3 * k + 1], fine: words[3 * k + 2] })
    }
  } else {
    words = @words[2 * start..][..2 * lanes]
    for k in 0..lanes {
      into.set(k, Packed { value: words[2 * k], coarse: words[2 * k + 1], fine: 0 })
    }
  }

  // A pile has usually left the cache by the time that it's read.
  next = (start + lanes) * @stride()
  for at in 0..lanes * @stride() by 8 { @words.prefetch(next + at) }
}

// Starts to load the first row.
pub fn Pile.prefetch(self) {
  for at in 0..min(@used, lanes * @stride()) by 8 { @words.prefetch(at) }
}

// Removes the regions from `at` on, and returns them.
pub fn Pile.split_off(edit self, at: Size) -> Pile {
  require at <= @size()
  claim @is_like(old self) and result.is_like(old self)
  claim @size() == at and result.size() == (old self).size() - at
  claim every index in 0..at { @item(index) == (old self).item(index) }
  claim every index in 0..result.size() { result.item(index) == (old self).item(at + index) }
  claim every spot: Spot {
    @coverage(spot) + result.coverage(spot) == (old self).coverage(spot)
  }

  rest = copy @words[at * @stride()..@used]
  @used = at * @stride()
  later = Pile { layout: @layout, grade: @grade, used: rest.size, words: rest }
  prove every spot: Spot {
    @coverage(spot) + later.coverage(spot) == (old self).coverage(spot)
  } by {
    same_items_same_coverage(old self, at, later, later.size(), spot)
  }

  later
}

pub fn Pile.region(self, index: Size) -> Region {
  claim every spot: Spot {
    result.coverage(spot) == @layout.coverage(@item(index), spot)
  }

  @layout.unpack(@get(index), @grade)
}

pub fn Pile.regions(self) -> List<Region> {
  claim every spot: Spot {
    result.sum(region => region.coverage(spot)) == @coverage(spot)
  }

  var regions = List<Region>()
  regions.reserve(@size())
  for index in 0..@size() { regions.push(@region(index)) }

  regions
}

pub proof fn one_more_item(pile: Pile, index: Int, spot: Spot) {
  require index >= 0
  claim pile.coverage_before(index + 1, spot)
    == pile.coverage_before(index, spot) + pile.layout.coverage(pile.item(index), spot)
}

proof fn same_items_same_coverage(whole: Pile, from: Int, part: Pile, count: Int, spot: Spot) {
  require from >= 0, count >= 0, part.layout == whole.layout
  require every index in 0..count { part.item(index) == whole.item(from + index) }
  claim whole.coverage_before(from + count, spot)
    == whole.coverage_before(from, spot) + part.coverage_before(count, spot)
  decreases count

  if count > 0 { same_items_same_coverage(whole, from, part, count - 1, spot) }
}
