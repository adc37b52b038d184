// Picks out the numbers and units in a carved age, and whether it counts whole units or begun ones.
import ../dates/ages { Counting, Unit }
import ./number_words { NumberWord, number_word }
import ./vocabulary {
  age_fillers, finished_words, in_words, lived_words, marked_life_words, ordinal_suffixes,
  shortened_units, singular_units, two_way_words, unit_named,
}
import ./words { is_among, is_number, terms_of }
import ./worn

// `digits` may have question marks in it.
pub data Amount { digits: Text, unit: Unit }

// The amounts go from the largest unit to the smallest.
pub data AgePhrase { amounts: List<Amount>, counting: Counting }

type Scan {
  terms: List<Text> = [],
  numbers: List<Text> = [],
  units: List<Unit> = [],
  // What's said outright, as by "żył", outweighs what's only implied by a word's form.
  stated: List<Counting> = [],
  implied: List<Counting> = [],
  is_of_life: Bool = false,
  // Whether a number comes straight after "w" (in).
  has_in: Bool = false,
  // The number that's being spelled out, if the last term was part of one.
  spelled: Int? = none,
}

pub fn phrase_of(text: Str) -> AgePhrase? {
  var scan = Scan {}
  for term in terms_of(text) {
    if not scan.add(term) { return none }
    scan.terms.push(term)
  }

  units: List<Unit> = if scan.units.is_empty() { [:year] } else { copy scan.units }
  if units.size != scan.numbers.size or units != Unit.all.filter(unit => units.has(unit)) {
    return none
  }

  amounts = List.filled_by(units.size, i => Amount { digits: scan.numbers[i], unit: units[i] })
  counting = scan.counting()
  if amounts.size == 1 { return AgePhrase { amounts, counting } }
  if scan.stated.has(:running) or counting == :running or scan.may_be_begun() { return none }
  AgePhrase { amounts, counting: :completed }
}

// Where the words could be taken the other way too, both ways count.
fn Scan.counting(self) -> Counting {
  match agreed(if @stated.is_empty() { @implied } else { @stated }) {
    :completed if @may_be_begun() and not @has(finished_words) => :either
    :running if @may_be_complete() => :either
    counting => counting
  }
}

// As in "żył w 70 roku", "licząc 70 rok" and "w wieku 70 r. życia", but not "żył 70 lat życia".
fn Scan.may_be_begun(self) -> Bool {
  for at, unit in @terms.filter(term => unit_named(term) is not none) {
    if is_among(unit, singular_units) and not could_be_one(@numbers[at]) { return true }
  }

  @has_in or (@is_of_life and not @implied.has(:completed))
}

// Without their "w", "1 roku" and "3 mies. życia" may as well have come after "po" (after).
fn Scan.may_be_complete(self) -> Bool {
  @stated.is_empty()
    and not @has(in_words)
    and (@has(shortened_units) or @numbers.any(could_be_one))
}

fn Scan.has(self, entries: Str) -> Bool { @terms.any(term => is_among(term, entries)) }

fn could_be_one(digits: Str) -> Bool { worn.readings(digits).has(1) }

fn agreed(signs: [Counting]) -> Counting {
  if signs.has(:completed) == signs.has(:running) { return :either }
  if signs.has(:completed) { :completed } else { :running }
}

// Returns false if the term isn't understood.
fn Scan.add(edit self, term: Str) -> Bool {
  before = @terms.last() else ""
  is_after_in = is_among(before, in_words)
  if number_word(term) is some(word) {
    if is_after_in { @has_in = true }
    @spell(word)
    return true
  }

  @spelled = none
  if is_number(term) and term.size <= 3 {
    // Two numbers in a row are two amounts in "lat 2, 3 mies.", but one in "rok i 1,5 mies.".
    if not before.is_empty() and is_number(before) and not @implied.has(:completed) { return false }
    if is_after_in { @has_in = true }
    @numbers.push(term)
  } else if unit_named(term) is some((unit, counting)) {
    @units.push(unit)
    @implied.push(counting)
  } else if is_among(term, lived_words) {
    @stated.push(:completed)
  } else if is_among(term, two_way_words) and @numbers.is_empty() and @units.is_empty() {
    @stated.push(:completed)

    // On its own, "wieku 70" may also be "the 70th year of his age".
    if term == "wieku" and not is_after_in { @is_of_life = true }
  } else if is_among(term, ordinal_suffixes) {
    @stated.push(:running)
  } else if is_among(term, marked_life_words) {
    @implied.push(:running)
    @is_of_life = true
  } else {
    return is_among(term, age_fillers)
  }

  true
}

fn Scan.spell(edit self, word: NumberWord) {
  var value = word.value
  if @spelled is some(so_far) and number_words.continues(so_far, word) {
    value += so_far
    @numbers.pop()
  }

  @numbers.push("{value}")
  @spelled = value
  if word.is_ordinal { @stated.push(:running) }
}
