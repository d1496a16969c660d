// What a batch changed. A worker adds it up by itself, so handing it in holds the lock briefly.
import ./region { Region }
import ./tally { Group, Tally, band, is_open_in }
import ./value_sum { ValueSum }

pub type Receipt {
  pub readonly halved: Size = 0,
  pub readonly evaluations: Int = 0,
  pub readonly taken_off: F64 = 0.0,  // The sum of the parents' errors, to within rounding.
  pub readonly change: Tally = Tally(),
  pub readonly value_change: ValueSum = ValueSum(false),
}

pub fn Receipt.new() -> Receipt { Receipt {} }

// An error comes off the account only here and in record_groups, and both need its two halves.
pub fn Receipt.record(edit self, parent_error: F64, lower: Region, upper: Region) {
  claim @halved == old @halved + 1
  claim every error: F64 {
    @change.times_counted(error) + Int(identical(parent_error, error))
      == (old @change).times_counted(error)
        + Int(identical(lower.error, error))
        + Int(identical(upper.error, error))
  }

  claim every key: Int {
    @change.open_in(key) + Int(band(parent_error) == key)
      == (old @change).open_in(key) + Int(is_open_in(lower, key)) + Int(is_open_in(upper, key))
  }

  @halved += 1
  @taken_off += parent_error
  @change.remove_group(Group { band: band(parent_error), regions: 1, error: parent_error })
  @change.add(lower)
  @change.add(upper)
}

spec fn groups_with(groups: [Group], error: F64) -> Int {
  groups.count(group => identical(group.error, error))
}

spec fn open_among(groups: [Group], key: Int) -> Int { groups.sum(group => group.open_in(key)) }

// The same for regions that were halved in piles.
pub fn Receipt.record_groups(edit self, parents: [Group], halves: [Group]) {
  require halves.sum(group => group.regions) == 2 * parents.sum(group => group.regions)
  require parents.all(group => not group.is_settled and group.is_in_band())
  require halves.all(group => group.is_in_band())
  claim @halved == old @halved + parents.sum(group => group.regions)
  claim every error: F64 {
    @change.times_counted(error) + groups_with(parents, error)
      == (old @change).times_counted(error) + groups_with(halves, error)
  }

  claim every key: Int {
    @change.open_in(key) + open_among(parents, key)
      == (old @change).open_in(key) + open_among(halves, key)
  }

  for _at, group in parents {
    invariant every error: F64 {
      @change.times_counted(error) + groups_with(parents[.._at], error)
        == (old @change).times_counted(error)
    }

    invariant every key: Int {
      @change.open_in(key) + open_among(parents[.._at], key) == (old @change).open_in(key)
    }

    @halved += group.regions
    @taken_off += group.error
    @change.remove_group(group)
  }

  spec before = @change
  for _at, group in halves {
    invariant every key: Int {
      @change.open_in(key) == before.open_in(key) + open_among(halves[.._at], key)
    }

    @change.add_group(group)
  }
}

pub fn Receipt.record_evaluations(edit self, evaluations: Int) { @evaluations += evaluations }

// Takes the values of all the batch's halves, less those of their parents.
pub fn Receipt.record_values(edit self, change: ValueSum) { @value_change = change }
