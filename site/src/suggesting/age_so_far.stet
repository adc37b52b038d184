// What's been seen of an age, as its words are taken one by one.
import ../dates/ages { Unit }

// An amount is a number and a unit in either order, as in "70 lat" and "lat 70". So one kind may be
// spare while it waits for the other, but never both.
pub data AgeSoFar {
  first: Int,
  // The last token that's surely part of the age.
  last: Int,
  has_amount: Bool = false,
  spare_numbers: Int = 0,
  spare_units: Int = 0,
  // The unit that a later amount has to be smaller than, if one can be read.
  unit: Unit? = none,
}

pub fn AgeSoFar.has_number(self) -> Bool { @has_amount or @spare_numbers > 0 }
pub fn AgeSoFar.has_unit(self) -> Bool { @has_amount or @spare_units > 0 }
pub fn AgeSoFar.is_waiting(self) -> Bool { @spare_numbers > 0 or @spare_units > 0 }
pub fn AgeSoFar.is_whole(self) -> Bool { @has_amount and not @is_waiting() }

pub fn AgeSoFar.count_number(edit self) {
  if @spare_units > 0 {
    @spare_units -= 1
    @has_amount = true
  } else {
    @spare_numbers += 1
  }
}

pub fn AgeSoFar.count_unit(edit self) {
  if @spare_numbers > 0 {
    @spare_numbers -= 1
    @has_amount = true
  } else {
    @spare_units += 1
  }
}

// Takes all the words up to a unit, with no telling which of them are numbers or units. So nothing
// before it is left spare, and it waits only if its own number is still to come.
pub fn AgeSoFar.skip_to_unit(edit self, unit_at: Int, is_before_number: Bool) {
  @last = unit_at
  @has_amount = @has_unit() or not is_before_number
  @spare_numbers = 0
  @spare_units = if is_before_number { 1 } else { 0 }
}
