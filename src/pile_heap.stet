// A priority queue of piles, with the largest errors first. A region joins its pile in constant
// time, and only a pile has to find its place in the heap.
import hint
import ./pile { Grade, Layout, Packed, Pile, first_settled_grade, pile_size }

// A term's grades share this many slots, and its settled grades as many more. Grades that share one
// are so far apart that they seldom take turns, and that would only leave their piles short.
const slots_per_kind = 128

// Where to find the piles that a term is filling.
pub type Shelf { pub readonly layout: Layout, first_slot: Size }

pub type PileHeap {
  piles: List<Pile?> = [],
  unused: List<u32> = [],                // The positions in `piles` that are none.
  waiting: Heap<(Grade, u32)> = Heap(),  // The positions of those that haven't settled.
  slots: List<u32> = [],                 // Each is the position of the pile that it last started.
}

pub fn PileHeap.new() -> PileHeap { PileHeap { piles: [none] } }

// Call this once for each term whose regions are to be pushed.
pub fn PileHeap.add_shelf(edit self, layout: Layout) -> Shelf {
  first_slot = @slots.size
  @slots.grow_by(2 * slots_per_kind, 0)
  Shelf { layout, first_slot }
}

pub inline fn PileHeap.push(edit self, shelf: Shelf, grade: Grade, region: Packed) {
  slot = shelf.first_slot + grade / first_settled_grade * slots_per_kind + grade % slots_per_kind

  // The slot's pile may have left since, and another may have its position.
  if edit @piles[@slots[slot]] is some(pile)
      and pile.grade == grade
      and pile.layout.term == shelf.layout.term
      and pile.regions.size < pile_size {
    pile.regions.prefetch(pile.regions.size + 4)
    pile.regions.push(region)
  } else {
    @start_pile(slot, Pile { layout: shelf.layout, grade }, region)
  }
}

fn PileHeap.start_pile(edit self, slot: Size, take pile: Pile, region: Packed) {
  hint.no_inline()

  // A grade that has filled one pile is likely to fill another.
  if @piles[@slots[slot]] is some(last) and last.regions.size == pile_size {
    pile.regions.reserve_exact(pile_size)
  }

  pile.regions.push(region)
  @slots[slot] = @place(pile)
}

pub fn PileHeap.add(edit self, take pile: Pile) { _ = @place(pile) }

fn PileHeap.place(edit self, take pile: Pile) -> u32 {
  require not pile.regions.is_empty()

  position = @unused.pop() else u32(@piles.size)
  if position == @piles.size { @piles.push(none) }
  if not pile.is_settled() { @waiting.push((pile.grade, position), is_worse) }
  @piles[position] = pile
  position
}

fn is_worse(a: (Grade, u32), b: (Grade, u32)) -> Bool { a.0 > b.0 }

pub fn PileHeap.peek(self) -> read Pile? {
  if @piles[(try @waiting.peek()).1] is some(pile) {
    pile
  } else {
    panic("a waiting pile is there")
  }
}

pub fn PileHeap.pop(edit self) -> Pile? {
  (_, position) = try @waiting.pop(is_worse)
  @unused.push(position)
  @piles[position].take()
}

// Visits the settled piles too.
pub fn PileHeap.visit(self, visitor: fn(Pile)) {
  for place in @piles {
    if place is some(pile) { visitor(pile) }
  }
}
