// Picks out the numbers and units in a carved age, and whether it counts whole units or begun ones.
import ../dates/ages { Counting, Unit }
import ./number_words { NumberWord, number_word }
import ./words { is_among, is_number, terms_of }

// `digits` may have question marks in it.
pub data Amount { digits: Text, unit: Unit }

// The amounts go from the largest unit to the smallest.
pub data Phrase { amounts: List<Amount>, counting: Counting }

// Polish tells the two ways of counting apart by the unit's case: "70 lat", but "w 70 roku".
table unit_words(unit: Unit, counting: Counting) -> Str {
  :year  | :completed => "lat lata latach l wiosen wiosny years annos"
  :year  | :running   => "roku wiosnie"
  :year  | :either    => "rok r year anno"
  :month | :completed => "miesiace miesiecy months"
  :month | :running   => "miesiacu"
  :month | :either    => "miesiac miesiaca mies m month"
  :week  | :completed => "tygodnie tygodni weeks"
  :week  | :running   => "tygodniu"
  :week  | :either    => "tydzien tygodnia tyg week"
  :day   | :completed => "dni days"
  :day   | :running   => "dniu"
  :day   | :either    => "dzien dnia d day"
}

const lived_words = "zyl zyla zyli zylo przezy- ukonczy- majac liczac lived aged vixit"
const ordinal_suffixes = "ty tym ym im szym gim cim mym ej tej go ego st nd rd th"

// Before the number these mean "lived" and "at the age of". After it, they mean "of life".
const life_words = "z wieku"

// Any word that isn't known, such as "około" (about), makes the age unreadable.
const fillers =
  "w we i zm zmar- umar- swego ciu miu tu ch aetatis suae died at in and the of age his her"

type Scan {
  numbers: List<Text> = [],
  units: List<Unit> = [],
  // What's said outright, as by "żył", outweighs what's only implied by a word's form.
  stated: List<Counting> = [],
  implied: List<Counting> = [],
  // The number that's being spelled out, if the last term was part of one.
  spelled: Int? = none,
}

pub fn phrase_of(text: Str) -> Phrase? {
  var scan = Scan {}
  for term in terms_of(text) {
    if not scan.add(term) { return none }
  }

  units: List<Unit> = if scan.units.is_empty() { [:year] } else { scan.units }
  if units.size != scan.numbers.size or units != Unit.all.filter(unit => units.has(unit)) {
    return none
  }

  amounts = List.filled_by(units.size, i => Amount { digits: scan.numbers[i], unit: units[i] })
  counting = agreed(if scan.stated.is_empty() { scan.implied } else { scan.stated })
  if amounts.size == 1 { return Phrase { amounts, counting } }
  if scan.stated.has(:running) or counting == :running { return none }
  Phrase { amounts, counting: :completed }
}

fn agreed(signs: [Counting]) -> Counting {
  if signs.has(:completed) == signs.has(:running) { return :either }
  if signs.has(:completed) { :completed } else { :running }
}

// Returns false if the term isn't understood.
fn Scan.add(edit self, term: Str) -> Bool {
  if number_word(term) is some(word) {
    @spell(word)
    return true
  }

  @spelled = none
  if is_number(term) and term.size <= 3 {
    @numbers.push(term)
  } else if unit_named(term) is some((unit, counting)) {
    @units.push(unit)
    @implied.push(counting)
  } else if is_among(term, lived_words) or (is_among(term, life_words) and @numbers.is_empty()) {
    @stated.push(:completed)
  } else if is_among(term, ordinal_suffixes) {
    @stated.push(:running)
  } else if term == "zycia" or is_among(term, life_words) {
    @implied.push(:running)
  } else {
    return is_among(term, fillers)
  }

  true
}

fn Scan.spell(edit self, word: NumberWord) {
  var value = word.value
  if @spelled is some(so_far) and number_words.continues(so_far, word) {
    value += so_far
    @numbers.pop()
  }

  @numbers.push("{value}")
  @spelled = value
  if word.is_ordinal { @stated.push(:running) }
}

fn unit_named(term: Str) -> (Unit, Counting)? {
  for unit in Unit.all {
    for counting in Counting.all {
      if is_among(term, unit_words(unit, counting)) { return (unit, counting) }
    }
  }

  none
}
