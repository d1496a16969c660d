// A priority queue of piles, with the largest errors first. A region joins its pile in constant
// time, and only a pile has to find its place in the heap.
import ./packing { Grade, Layout, Packed, PackedRow, Words, rank_of, ranks }
import ./pile { Pile, pile_size }
import ./region { Spot }
import ./rows { has_lane, lanes }

// A term's ranks share this many slots, for each setting of a grade's two flags. Ranks that share
// one are so far apart that they seldom take turns, and that would only leave their piles short.
const rank_slots = 128
const shelf_slots = 4 * rank_slots

// A new pile has room for this many, and that doubles as it fills.
const first_room = 8

// Where to find the piles that a term is filling.
pub type Shelf { pub readonly layout: Layout, first_slot: Size }

pub type PileHeap {
  piles: List<Pile> = [],
  unused: List<u32> = [],              // The positions of empty piles, which have no room either.
  waiting: Heap<(u16, u32)> = Heap(),  // The rank and position of each pile that hasn't settled.
  slots: List<u32> = [],               // Each is the position of the pile that it last started.
}
  // Each pile that hasn't settled waits exactly once, and only an empty one's position is reused.
  claim every position: u32 {
    is_in_use = position < @piles.size and @piles[position].has_room()
    @waiting.items().count(entry => entry.1 == position)
        == Int(is_in_use and not @piles[position].is_settled())
      and @unused.count_of(position) <= Int(position < @piles.size and not is_in_use)
  }

pub spec fn PileHeap.coverage(self, spot: Spot) -> Int { @piles.sum(pile => pile.coverage(spot)) }

pub fn PileHeap.new() -> PileHeap {
  claim every spot: Spot { result.coverage(spot) == 0 }

  PileHeap {}
}

// Call this once for each term whose regions are to be pushed.
pub fn PileHeap.add_shelf(edit self, layout: Layout) -> Shelf {
  claim result.layout == layout
  claim every spot: Spot { @coverage(spot) == (old self).coverage(spot) }

  if @piles.is_empty() { @piles.push(Pile(layout, 0)) }  // New slots lead here, and find no room.
  first_slot = @slots.size
  @slots.grow_by(shelf_slots, 0)
  Shelf { layout, first_slot }
}

// The dimensions settle how the words are read. This is quicker than comparing whole layouts.
inline fn Shelf.is_for(self, pile: Pile) -> Bool {
  pile.layout.term == @layout.term and pile.layout.dimensions == @layout.dimensions
}

inline fn Shelf.slot(self, grade: u64) -> Size {
  @first_slot + Int((grade / ranks % 4) * rank_slots + grade % rank_slots)
}

pub fn PileHeap.push(edit self, shelf: Shelf, region: Packed, grade: Grade) {
  proved require packing.is_grade_for(grade, region.fine)
  claim every spot: Spot {
    @coverage(spot) == (old self).coverage(spot) + shelf.layout.coverage(region, spot)
  }

  if not @try_push(shelf, region, grade) {
    @make_room(shelf, grade)
    if not @try_push(shelf, region, grade) { panic("the slot's pile has room") }
  }
}

inline fn PileHeap.try_push(edit self, shelf: Shelf, region: Packed, grade: u64) -> Bool {
  proved require packing.is_grade_for(grade, region.fine)
  claim every spot: Spot {
    @coverage(spot)
      == (old self).coverage(spot) + if result { shelf.layout.coverage(region, spot) } else { 0 }
  }

  // The slot's pile may have left since, and another may have its position.
  edit pile = @piles[@slots[shelf.slot(grade)]]
  u64(pile.grade) == grade and shelf.is_for(pile) and pile.push(region)
}

// Pushes the regions in the chosen lanes.
pub fn PileHeap.push_row(edit self, shelf: Shelf, regions: PackedRow, grades: Words, chosen: u32) {
  proved require every k in 0..lanes { packing.is_grade_for(grades[k], regions.fine[k]) }
  claim every spot: Spot {
    @coverage(spot)
      == (old self).coverage(spot) + shelf.layout.coverage_of_lanes(regions, chosen, lanes, spot)
  }

  // The few that find no room are left until after, so that this loop has no call in it.
  var left: u32 = 0
  for k in 0..lanes {
    invariant left >> k == 0
    invariant every spot: Spot {
      @coverage(spot) + shelf.layout.coverage_of_lanes(regions, left, k, spot)
        == (old self).coverage(spot) + shelf.layout.coverage_of_lanes(regions, chosen, k, spot)
    }

    prove not has_lane(left, k)

    if has_lane(chosen, k) and not @try_push(shelf, regions.get(k), grades[k]) {
      proof packing.one_more_lane(shelf.layout, regions, left, left | (u32(1) << k), k, k + 1)
      left |= u32(1) << k
    }
  }

  while left != 0 {
    invariant left >> lanes == 0
    invariant every spot: Spot {
      @coverage(spot) + shelf.layout.coverage_of_lanes(regions, left, lanes, spot)
        == (old self).coverage(spot) + shelf.layout.coverage_of_lanes(regions, chosen, lanes, spot)
    }

    k = Int(left.trailing_zeros())
    proof packing.one_more_lane(shelf.layout, regions, left & (left - 1), left, k, lanes)
    left &= left - 1
    @push(shelf, regions.get(k), u16(grades[k]))
  }

  proof packing.no_lanes(shelf.layout, regions, lanes)
}

// Grows the slot's pile or starts another.
fn PileHeap.make_room(edit self, shelf: Shelf, grade: Grade) {
  claim every spot: Spot { @coverage(spot) == (old self).coverage(spot) }

  slot = shelf.slot(grade)
  var room = first_room
  edit last = @piles[@slots[slot]]
  if last.grade == grade and shelf.is_for(last) and last.size() > 0 {
    // A grade that has filled one pile is likely to fill another.
    room = min(2 * last.size(), pile_size)
    if last.size() < pile_size {
      last.grow_to(room)
      return
    }
  }

  var pile = Pile(shelf.layout, grade)
  pile.grow_to(room)
  @slots[slot] = @place(pile)
}

pub fn PileHeap.add(edit self, take pile: Pile) {
  require pile.size() > 0
  claim every spot: Spot {
    @coverage(spot) == (old self).coverage(spot) + (old pile).coverage(spot)
  }

  _ = @place(pile)
}

fn PileHeap.place(edit self, take pile: Pile) -> u32 {
  proved require pile.has_room()
  claim every spot: Spot {
    @coverage(spot) == (old self).coverage(spot) + (old pile).coverage(spot)
  }

  position = @unused.pop() else u32(@piles.size)
  if not pile.is_settled() {
    @waiting.push((u16(rank_of(pile.grade)), position), is_worse)
  }

  if position == @piles.size { @piles.push(pile) } else { @piles[position] = pile }
  position
}

fn is_worse(a: (u16, u32), b: (u16, u32)) -> Bool { a.0 > b.0 }

// The largest error that a waiting region may have.
pub fn PileHeap.urgency(self) -> F64? { packing.error_of((try @waiting.peek()).0, u64.max_value()) }

pub fn PileHeap.pop(edit self) -> Pile? {
  claim if result is some(pile) { not pile.is_settled() }
  claim every spot: Spot {
    @coverage(spot) + (if result is some(pile) { pile.coverage(spot) } else { 0 })
      == (old self).coverage(spot)
  }

  (_, position) = try @waiting.pop(is_worse)
  @unused.push(position)
  empty = Pile(@piles[0].layout, 0)
  replace(edit @piles[position], empty)
}

// Visits the settled piles too.
pub fn PileHeap.visit(self, visitor: fn(Pile)) {
  for position, pile in @piles {
    if @piles.get(position + 1) is some(next) { next.prefetch() }
    if pile.size() > 0 { visitor(pile) }
  }
}
