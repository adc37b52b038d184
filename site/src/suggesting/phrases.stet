// Guesses the names, dates and ages on a stone, and which given name each one goes with.
import ../records/stone { Kind, Passage, Stone }
import ./clues { clues_in, with_signs }
import ./given_names { could_be_name, names_marked_on, spelling_of }
import ./tokens { Stretch, Tokens }

// A given name, which stands for a person. `person` is whom it's marked for, if it's marked.
pub data Name { passage: Passage, person: Size? = none }

// `name` is a place among the names. A surname that's shared is also for those who have no other.
pub data Phrase { kind: Kind, passage: Passage, name: Size?, is_shared: Bool = false }

// Both are in the order of the text. Some of the phrases may be marked already.
pub data Guess { names: List<Name>, phrases: List<Phrase> }

// `given` and `taken` have the places of the given names, and of the words that can't be a name.
data Finder { tokens: Tokens, given: Set<Int> = Set(), taken: Set<Int> = Set() }

pub fn guess_at(stone: Stone, known_names: Set<Text>) -> Guess {
  own_names = Set.of(names_marked_on(stone))
  tokens = Tokens(stone.inscription, word => {
    name = spelling_of(word)
    known_names.has(name) or own_names.has(name)
  })

  clues = clues_in(tokens)
  var finder = Finder { tokens }
  for clue in clues { finder.take_up(clue.stretch) }
  var maiden_names = List<Stretch>()
  for at in reverse 0..finder.tokens.all.size {
    stretch = finder.maiden_name_from(at) else continue
    finder.take_up(stretch)
    maiden_names.push(stretch)
  }

  finder.given = Set.of(finder.places(at => {
    marks = stone.marks.filter(mark => mark.passage.overlaps(finder.tokens.at(at).passage))
    marks.any(mark => mark.kind == :given_name)
      or (marks.is_empty() and finder.tokens.at(at).is_known_name and finder.is_free(at))
  }))

  runs = finder
    .places(at => finder.given.has(at) and not finder.is_second_name(at))
    .map(first => finder.given_name_from(first))
  names = names_from(runs.map(run => finder.tokens.passage(run)), stone)
  var phrases = List<Phrase>()
  for clue in with_signs(clues, finder.tokens, finder.given) {
    kind = clue.kind else continue
    phrases.push(Phrase { kind, passage: clue.passage, name: name_before(clue.passage, names) })
  }

  var named = runs.map(run => (run, finder.name_phrase(:given_name, run, names)))
  named += maiden_names.map(it => (it, finder.name_phrase(:maiden_name, it, names)))
  named.sort_by(((stretch, _)) => stretch.first)
  phrases += named.map(((_, phrase)) => phrase) + finder.surnames(named)
  Guess { names, phrases: phrases.sorted_by(phrase => phrase.passage.start) }
}

// The given names that are marked, and those that aren't a part of one that is.
fn names_from(passages: [Passage], stone: Stone) -> List<Name> {
  marked = stone.marks
    .filter(mark => mark.kind == :given_name)
    .map(mark => Name { passage: mark.passage, person: mark.person })
  unmarked = passages
    .filter(passage => not marked.any(name => name.passage.overlaps(passage)))
    .map(passage => Name { passage })
  (marked + unmarked).sorted_by(name => name.passage.start)
}

// The person last named before the end of a passage, or the first if none is.
fn name_before(passage: Passage, names: [Name]) -> Size? {
  if names.is_empty() { return none }
  names.find_last_where(name => name.passage.start < passage.end) else 0
}

fn Finder.places(self, is_wanted: fn(Int) -> Bool) -> List<Int> {
  List.filled_by(@tokens.all.size, at => Int(at)).filter(at => is_wanted(at))
}

fn Finder.take_up(edit self, stretch: Stretch) {
  for at in stretch.first..=stretch.last { @taken.add(at) }
}

fn Finder.is_free(self, at: Int) -> Bool { not @taken.has(at) and not @tokens.at(at).is_sign() }

// A cross or a star beside a word doesn't count as another word on its line.
fn Finder.is_first_on_line(self, at: Int) -> Bool {
  var first = at
  while not @tokens.begins_line(first) and not @tokens.at(first - 1).is_word() { first -= 1 }
  @tokens.begins_line(first)
}

fn Finder.is_alone(self, stretch: Stretch) -> Bool {
  next = @tokens.skip(stretch.last + 1, it => not it.is_word())
  @is_first_on_line(stretch.first) and @tokens.at(next).line != @tokens.at(stretch.last).line
}

fn Finder.is_before_hyphen(self, at: Int) -> Bool {
  token = @tokens.at(at)
  token.signs is [sign] and token.is_before_dash() and sign.start == token.passage.end
}

fn Finder.is_second_name(self, at: Int) -> Bool {
  @given.has(at)
    and @given.has(at - 1)
    and not @tokens.begins_line(at)
    and (@tokens.at(at - 1).signs.is_empty() or @is_before_hyphen(at - 1))
}

fn Finder.given_name_from(self, first: Int) -> Stretch {
  var last = first
  while @is_second_name(last + 1) { last += 1 }
  Stretch { first, last }
}

// A capitalized word with any hyphenated half.
fn Finder.family_name_from(self, first: Int) -> Stretch? {
  if not @could_be_surname(first) or not @tokens.at(first).is_capitalized() { return none }
  var last = first
  while @is_before_hyphen(last) and @could_be_surname(last + 1) { last += 1 }
  Stretch { first, last }
}

fn Finder.could_be_surname(self, at: Int) -> Bool {
  could_be_name(@tokens.at(at).text) and @is_free(at) and not @given.has(at)
}

fn Finder.ends_in(self, stretch: Stretch, endings: [Str]) -> Bool {
  name = spelling_of(@tokens.at(stretch.last).text)
  endings.any(ending => name.ends_with(ending))
}

fn Finder.maiden_name_from(self, first: Int) -> Stretch? {
  token = @tokens.at(first)
  if spelling_of(token.text) is not "z" | "ze" or not @is_free(first) { return none }
  if not token.signs.is_empty() { return none }
  if @tokens.at(first + 1).term == "domu" {
    return Stretch { first, last: (try @family_name_from(first + 2)).last }
  }

  name = try @family_name_from(first + 1)
  if @ends_in(name, ["ów", "ich", "ych"]) { Stretch { first, last: name.last } } else { none }
}

fn Finder.name_phrase(self, kind: Kind, stretch: Stretch, names: [Name]) -> Phrase {
  passage = @tokens.passage(stretch)
  if kind == :maiden_name and @is_first_on_line(stretch.first) {
    line_end = @tokens.skip(stretch.last, it => it.line == @tokens.at(stretch.last).line)
    rest = Passage { start: passage.end, end: @tokens.at(line_end - 1).passage.end }
    if names.find_where(it => rest.start <= it.passage.start < rest.end) is some(later) {
      return Phrase { kind, passage, name: later }
    }
  }

  Phrase { kind, passage, name: name_before(passage, names) }
}

// `named` has the given and maiden names, in order. Each person gets the first surname after
// theirs.
fn Finder.surnames(self, named: [(Stretch, Phrase)]) -> List<Phrase> {
  var surnames = List<Phrase>(), served = List<Size?>(), at = 0
  while at < @tokens.all.size {
    stretch = @family_name_from(at) else {
      at += 1
      continue
    }

    before = @tokens.at(at - 1)
    is_alone = @is_alone(stretch)
    is_straight_after = before.signs.is_empty()
      and (not @tokens.begins_line(at) or (is_alone and @tokens.at(at).line == before.line + 1))
    follows = named.first_where(((it, _)) => is_straight_after and it.last == at - 1)
    is_plural = @ends_in(stretch, ["scy", "ccy", "owie"]) and (is_alone or follows is not none)
    is_shared = is_plural or before.is_among("rodzina rodziny")
    passage = @tokens.passage(stretch)
    if follows is some((_, phrase)) and not served.has(phrase.name) {
      served.push(phrase.name)
      surnames.push(Phrase { kind: :surname, passage, name: phrase.name, is_shared })
    } else if is_shared {
      surnames.push(Phrase { kind: :surname, passage, name: none, is_shared })
    }

    at = stretch.last + 1
  }

  surnames
}
