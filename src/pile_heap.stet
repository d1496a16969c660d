// A priority queue of piles, with the largest errors first. A region joins its pile in constant
// time, and only a pile has to find its place in the heap.
import ./packing { Grade, Layout, Packed, PackedRow, Words, rank_of, ranks }
import ./pile { Pile, pile_size }
import ./rows { has_lane, lanes }

// A term's ranks share this many slots, for each setting of a grade's two flags. Ranks that share
// one are so far apart that they seldom take turns, and that would only leave their piles short.
const rank_slots = 128
const shelf_slots = 4 * rank_slots

// A new pile has room for this many, and that doubles as it fills.
const first_room = 8

// Where to find the piles that a term is filling.
pub type Shelf { pub readonly layout: Layout, first_slot: Size }

pub type PileHeap {
  piles: List<Pile> = [],
  unused: List<u32> = [],              // The positions of empty piles, which have no room either.
  waiting: Heap<(u16, u32)> = Heap(),  // The rank and position of each pile that hasn't settled.
  slots: List<u32> = [],               // Each is the position of the pile that it last started.
}

pub fn PileHeap.new() -> PileHeap { PileHeap {} }

// Call this once for each term whose regions are to be pushed.
pub fn PileHeap.add_shelf(edit self, layout: Layout) -> Shelf {
  if @piles.is_empty() { @piles.push(Pile(layout, 0)) }  // New slots lead here, and find no room.
  first_slot = @slots.size
  @slots.grow_by(shelf_slots, 0)
  Shelf { layout, first_slot }
}

inline fn Shelf.slot(self, grade: u64) -> Size {
  @first_slot + Int((grade / ranks % 4) * rank_slots + grade % rank_slots)
}

pub fn PileHeap.push(edit self, shelf: Shelf, region: Packed, grade: Grade) {
  proved require packing.is_grade_for(grade, region.fine)

  if not @try_push(shelf, region, grade) {
    @make_room(shelf, grade)
    if not @try_push(shelf, region, grade) { panic("the slot's pile has room") }
  }
}

inline fn PileHeap.try_push(edit self, shelf: Shelf, region: Packed, grade: u64) -> Bool {
  proved require packing.is_grade_for(grade, region.fine)

  // The slot's pile may have left since, and another may have its position.
  edit pile = @piles[@slots[shelf.slot(grade)]]
  u64(pile.grade) == grade and pile.layout.term == shelf.layout.term and pile.push(region)
}

// Pushes the regions in the chosen lanes.
pub fn PileHeap.push_row(edit self, shelf: Shelf, regions: PackedRow, grades: Words, chosen: u32) {
  proved require every k in 0..lanes { packing.is_grade_for(grades[k], regions.fine[k]) }

  // The few that find no room are left until after, so that this loop has no call in it.
  var left: u32 = 0
  for k in 0..lanes {
    if has_lane(chosen, k) and not @try_push(shelf, regions.get(k), grades[k]) {
      left |= u32(1) << k
    }
  }

  while left != 0 {
    k = Int(left.trailing_zeros())
    left &= left - 1
    @push(shelf, regions.get(k), u16(grades[k]))
  }
}

// Grows the slot's pile or starts another.
fn PileHeap.make_room(edit self, shelf: Shelf, grade: Grade) {
  slot = shelf.slot(grade)
  var room = first_room
  edit last = @piles[@slots[slot]]
  if last.grade == grade and last.layout.term == shelf.layout.term and last.size() > 0 {
    // A grade that has filled one pile is likely to fill another.
    room = min(2 * last.size(), pile_size)
    if last.size() < pile_size {
      last.grow_to(room)
      return
    }
  }

  var pile = Pile(shelf.layout, grade)
  pile.grow_to(room)
  @slots[slot] = @place(pile)
}

pub fn PileHeap.add(edit self, take pile: Pile) {
  require pile.size() > 0

  _ = @place(pile)
}

fn PileHeap.place(edit self, take pile: Pile) -> u32 {
  position = @unused.pop() else u32(@piles.size)
  if not pile.is_settled() {
    @waiting.push((u16(rank_of(pile.grade)), position), is_worse)
  }

  if position == @piles.size { @piles.push(pile) } else { @piles[position] = pile }
  position
}

fn is_worse(a: (u16, u32), b: (u16, u32)) -> Bool { a.0 > b.0 }

// The largest error that a waiting region may have.
pub fn PileHeap.urgency(self) -> F64? { packing.error_of((try @waiting.peek()).0, u64.max_value()) }

pub fn PileHeap.pop(edit self) -> Pile? {
  (_, position) = try @waiting.pop(is_worse)
  @unused.push(position)
  empty = Pile(@piles[0].layout, 0)
  replace(edit @piles[position], empty)
}

// Visits the settled piles too.
pub fn PileHeap.visit(self, visitor: fn(Pile)) {
  for position, pile in @piles {
    if @piles.get(position + 1) is some(next) { next.prefetch() }
    if pile.size() > 0 { visitor(pile) }
  }
}
