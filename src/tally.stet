// The errors of a set of regions, or the change that a batch made to them: their exact sum, and how
// many of those that can still be halved are in each band.
import sorted { SortedMap }
import ./error_sum { ErrorSum }
import ./region { Region }

// An open region is one that hasn't settled.
pub type Tally {
  open_regions: SortedMap<Int, Int> = SortedMap(),  // How many have an error in each band.
  pub readonly open_error: ErrorSum = ErrorSum(),
  pub readonly settled_error: ErrorSum = ErrorSum(),
}
  claim @open_regions.is_valid()

pub fn Tally.new() -> Tally { Tally {} }

// How many times this error is in the total.
pub spec fn Tally.times_counted(self, error: F64) -> Int {
  @open_error.times_counted(error) + @settled_error.times_counted(error)
}

pub spec fn Tally.open_in(self, key: Int) -> Int { count_in(@open_regions.entries(), key) }

spec fn count_in(entries: [sorted.Entry<Int, Int>], key: Int) -> Int {
  entries.sum(entry => if entry.key == key { entry.value } else { 0 })
}

// An error's band is its binary exponent, so each band's errors are twice those of the one below.
pub fn band(error: F64) -> Int { Int(error.bits() >> 52) }

fn Tally.count(edit self, key: Int, change: Int) {
  claim every other: Int {
    @open_in(other) == (old self).open_in(other) + if other == key { change } else { 0 }
  }

  claim identical(@open_error, old @open_error) and identical(@settled_error, old @settled_error)

  edit regions = @open_regions.get_or_insert(key, 0)
  regions += change
  if regions == 0 { _ = @open_regions.remove(key) }
}

// Only a region that's nearly as bad as the worst one anywhere is worth halving. Without this, a
// worker with only good regions would waste evaluations while it waits for a trade.
pub fn Tally.lowest_urgent_band(self) -> Int {
  worst = @open_regions.last() else panic("a run that isn't over has an open region")
  worst.key - 1
}

pub spec fn is_open_in(region: Region, key: Int) -> Bool {
  not region.is_settled() and band(region.error) == key
}

pub fn Tally.add(edit self, region: Region) {
  claim every error: F64 {
    @times_counted(error) == (old self).times_counted(error) + Int(identical(region.error, error))
  }

  claim every key: Int {
    @open_in(key) == (old self).open_in(key) + Int(is_open_in(region, key))
  }

  if region.is_settled() {
    @settled_error.add(region.error)
  } else {
    @count(band(region.error), 1)
    @open_error.add(region.error)
  }
}

pub fn Tally.merge(edit self, other: Tally) {
  claim every error: F64 {
    @times_counted(error) == (old self).times_counted(error) + other.times_counted(error)
  }

  claim every key: Int {
    @open_in(key) == (old self).open_in(key) + other.open_in(key)
  }

  for entry in other.open_regions.iter() {
    invariant every key: Int {
      @open_in(key) + count_in(_rest.entries(), key) == (old self).open_in(key) + other.open_in(key)
    }

    @count(entry.key, entry.value)
  }

  @open_error.merge(other.open_error)
  @settled_error.merge(other.settled_error)
}

pub fn Tally.error(self) -> F64 {
  var total = copy @open_error
  total.merge(@settled_error)
  total.value()
}

// Regions whose errors are in one band, with the exact sum of those.
pub data Group { band: Int, is_settled: Bool = false, regions: Size = 0, error: F64 = 0.0 }

// Whether errors in its band could add up to its error.
pub fn Group.is_in_band(self) -> Bool {
  if @regions == 0 { @error == 0.0 } else { band(@error / F64(@regions)) == @band }
}

pub spec fn Group.open_in(self, key: Int) -> Int {
  if not @is_settled and @band == key { @regions } else { 0 }
}

pub fn Tally.add_group(edit self, group: Group) {
  claim every error: F64 {
    @times_counted(error) == (old self).times_counted(error) + Int(identical(group.error, error))
  }

  claim every key: Int {
    @open_in(key) == (old self).open_in(key) + group.open_in(key)
  }

  if group.is_settled {
    @settled_error.add(group.error)
  } else {
    @count(group.band, group.regions)
    @open_error.add(group.error)
  }
}

// Only open regions are halved, so only they are ever taken off.
pub fn Tally.remove_group(edit self, group: Group) {
  require not group.is_settled
  claim every error: F64 {
    @times_counted(error) + Int(identical(group.error, error)) == (old self).times_counted(error)
  }

  claim every key: Int {
    @open_in(key) + group.open_in(key) == (old self).open_in(key)
  }

  @count(group.band, -group.regions)
  @open_error.subtract(group.error)
}
