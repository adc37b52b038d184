// What's suggested for a stone, given what the volunteer has said about earlier suggestions.
import ../reading/words { words_of }
import ../records/stone { Kind, Passage, Stone, carved }
import ./accepting { Suggestion, accepted, is_unmarked, roll_after }
import ./phrases { Guess, Phrase }

// Someone with a suggested name goes by where that begins, since their number may yet change.
pub type Who = named(Size) | numbered(Size)

// `name` is empty if they have no given name, either marked or suggested.
pub data Someone { who: Who, name: Text }

// The people are the stone's own, and then the new ones.
pub data Proposal { people: List<Someone> = [], suggestions: List<Suggestion> = [] }

data Choice { passage: Passage, who: Who }

// A mark that was accepted for the name at `name_at`. While it lasts, the name is for that person,
// or accepting the third person's date first would hand it to the second.
data Tie { name_at: Size, person: Size, kind: Kind, passage: Passage }

pub type Review {
  dismissed: List<(Kind, Passage)> = [],
  choices: List<Choice> = [],
  ties: List<Tie> = [],
}

pub fn Review.new() -> Review { Review {} }

pub fn Review.dismiss(edit self, suggestion: Suggestion) {
  @dismissed.push((suggestion.kind, suggestion.passage))
}

pub fn Review.give(edit self, suggestion: Suggestion, who: Who) {
  @choices.push(Choice { passage: suggestion.passage, who })
}

// Returns the stone with these suggestions marked on it.
pub fn Review.accept(edit self, stone: Stone, people: [Someone], chosen: [Suggestion]) -> Stone {
  @ties.retain(tie => not chosen.any(suggestion => suggestion.passage == tie.passage))
  for person, suggested in roll_after(stone, chosen) {
    :named(name_at) = people[suggested].who else continue
    for it in chosen.filter(suggestion => suggestion.people.has(suggested)) {
      @ties.push(Tie { name_at, person, kind: it.kind, passage: it.passage })
    }
  }

  accepted(stone, chosen)
}

// Keeps what was said about each person with them, when someone is removed or Undo brings them
// back.
pub fn Review.follow(edit self, before: Stone, after: Stone) {
  @ties = @ties.filter_map(tie => Tie { ..tie, person: try renumbered(tie.person, before, after) })
  @choices = @choices.filter_map(choice => {
    :numbered(person) = choice.who else return choice
    number = try renumbered(person, before, after)
    if number < after.person_count { Choice { ..choice, who: :numbered(number) } } else { none }
  })
}

// Someone who's removed from the end keeps their number, in case Redo brings them back.
fn renumbered(person: Size, before: Stone, after: Stone) -> Size? {
  if missing_from(before, after) is some(back) and person >= back { return person + 1 }
  gone = missing_from(after, before) else return person
  if person == gone { none } else if person > gone { person - 1 } else { person }
}

// The person, other than the last, whose removal makes the one stone of the other.
fn missing_from(fewer: Stone, more: Stone) -> Size? {
  if fewer.person_count + 1 != more.person_count { return none }
  missing = try more.people().last_where(person => {
    var without = copy more
    without.remove_person(person)
    without == fewer
  })

  if missing < fewer.person_count { missing } else { none }
}

// A phrase may grow or change its kind when a name is marked, and it's still the one dismissed.
fn Review.is_dismissed(self, phrase: Phrase) -> Bool {
  @dismissed.any(
    ((kind, passage)) => passage == phrase.passage
      or (kind == phrase.kind and passage.overlaps(phrase.passage))
  )
}

// A place among the guess's names, or else a person on the stone.
type Owner = name(Size) | person(Size)

// A phrase that's unmarked. A shared surname may have no owner but those who share it.
data Offer { phrase: Phrase, owner: Owner?, is_shared: Bool, is_open: Bool }

pub fn Review.proposal(self, stone: Stone, guess: Guess) -> Proposal {
  // Nothing is suggested that has a marked word, or that was dismissed.
  claim every it in result.suggestions {
    is_unmarked(it.passage, stone) and not @dismissed.has((it.kind, it.passage))
  }

  offers = guess.phrases
    .filter(phrase => is_unmarked(phrase.passage, stone))
    .map(phrase => @offer_of(phrase, stone, guess))
  seating = @seating(stone, guess, offers)
  all_words = words_of(stone.inscription)
  people = List.filled_by(seating.size, person => {
    at = seating.seats.find(some(person)) else return Someone { who: :numbered(person), name: "" }
    name = guess.names[at]
    who: Who = if name.person is none { :named(name.passage.start) } else { :numbered(person) }
    Someone { who, name: carved(stone.inscription, all_words, name.passage) }
  })

  shares = List.filled_by(seating.size, person => seating.share_of(person, stone, guess, offers))
  suggestions = offers.filter(offer => offer.is_open).map(offer => Suggestion {
    kind: offer.phrase.kind,
    passage: offer.phrase.passage,
    carved: carved(stone.inscription, all_words, offer.phrase.passage),
    people: List
      .filled_by(seating.size, person => Size(person))
      .filter(
        person => seating.owner_of(offer) == person or shares[person] == offer.phrase.passage
      ),
  })

  Proposal { people, suggestions: suggestions.filter(it => not it.people.is_empty()) }
}

fn Review.offer_of(self, phrase: Phrase, stone: Stone, guess: Guess) -> Offer {
  is_open = not @is_dismissed(phrase)
  choice = @choices.last_where(it => it.passage == phrase.passage)
  if choice is some(made) and owner_for(made.who, stone, guess) is some(chosen) {
    return Offer { phrase, owner: chosen, is_shared: false, is_open }
  }

  owner: Owner? = match phrase.name {
    some(at) => :name(at)
    none => if phrase.is_shared { none } else { :person(0) }
  }

  Offer { phrase, owner, is_shared: phrase.is_shared, is_open }
}

fn owner_for(who: Who, stone: Stone, guess: Guess) -> Owner? {
  match who {
    :named(start) => :name(try name_at(start, guess))
    :numbered(person) => if person < stone.person_count { :person(person) } else { none }
  }
}

fn name_at(start: Size, guess: Guess) -> Size? {
  guess.names.find_where(name => name.passage.start <= start < name.passage.end)
}

// Each name's person, and how many people that makes. A name with nothing suggested needs none.
data Seating { seats: List<Size?>, size: Size }

fn Review.seating(self, stone: Stone, guess: Guess, offers: [Offer]) -> Seating {
  var seats = guess.names.map(name => name.person), size: Size = stone.person_count
  for tie in @ties {
    at = name_at(tie.name_at, guess) else continue
    is_free = tie.kind == :given_name or not guess.names.any(name => name.person == tie.person)
    if seats[at] is none and is_free and stone.has_mark(tie.person, tie.kind, tie.passage) {
      seats[at] = tie.person
    }
  }

  for at in 0..seats.size {
    is_wanted = offers.any(offer => offer.is_open and offer.owner == Owner.name(at))
    if seats[at] is not none or not is_wanted { continue }
    person = stone.people().first_where(it => not seats.has(some(it))) else size
    seats[at] = person
    size = max(size, person + 1)
  }

  Seating { seats, size }
}

fn Seating.owner_of(self, offer: Offer) -> Size? {
  match try offer.owner {
    :name(at) => @seats[at]
    :person(person) => person
  }
}

// The shared surname that someone gets for having no other: the one on their line, or the first.
fn Seating.share_of(self, person: Size, stone: Stone, guess: Guess, offers: [Offer]) -> Passage? {
  theirs = offers.filter(offer => @owner_of(offer) == person)
  has_surname = stone.marks.any(mark => mark.person == person and mark.kind == :surname)
    or theirs.any(offer => offer.phrase.kind == :surname)

  // Someone whose name was dismissed isn't added just to share a surname.
  is_wanted = person < stone.person_count
    or theirs.any(offer => offer.phrase.kind == :given_name and offer.is_open)
  if has_surname or not is_wanted { return none }

  shared = offers.filter(offer => offer.is_shared and offer.is_open).map(it => it.phrase.passage)
  at = @seats.find(some(person)) else return shared.first()
  start = guess.names[at].passage.start
  shared.first_where(
    it => start < it.start and not stone.inscription.bytes[start..it.start].has('\n')
  ) else shared.first()
}
