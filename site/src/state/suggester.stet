// The marks that are suggested for the open stone. Nothing here is saved until it's accepted.
import ../records/stone { Passage, Stone }
import ../suggesting/accepting { Suggestion }
import ../suggesting/given_names { known_names }
import ../suggesting/phrases { guess_at }
import ../suggesting/review { Proposal, Review }
import ./cemetery
import ./desk

// The stone and the words that the suggestions are for.
var subject: (Text, Text)? = none
var decisions = Review()

// The open stone's own names aren't here, since they change as it's marked.
var names_from_elsewhere = Set<Text>()

live open_subject: (Text, Text)? = desk.current.map(it => (it.id, it.stone.inscription))

pub live is_checking =
  @subject is not none and @subject == @open_subject and not desk.is_transcribing

pub live proposal = if @is_checking {
  @decisions.proposal(desk.open_stone, guess_at(desk.open_stone, @names_from_elsewhere))
} else {
  Proposal {}
}

task drop_stale_suggestions {
  restart on @is_checking

  if not @is_checking { close() }
}

// The stone that the decisions' numbers are from.
var last_seen = Stone {}

task follow_people {
  run while @is_checking
  restart on desk.open_stone

  @decisions.follow(@last_seen, desk.open_stone)
  @last_seen = desk.open_stone
}

pub fn suggest() {
  claim cemetery.save never called

  id = desk.current?.id else return
  if desk.open_stone.inscription.is_blank() { return }
  if not @is_checking { @decisions = Review() }
  if desk.is_transcribing { desk.set_transcribing(false) }
  @subject = @open_subject
  @names_from_elsewhere = known_names(cemetery.stones.filter(it => it.id != id).map(it => it.stone))
  Window.focus("suggestions")
}

pub fn close() { @subject = none }

pub fn accept_all() {
  mark(@proposal.suggestions)
  Window.focus("suggestions")
}

pub fn accept(passage: Passage) {
  mark([suggestion_at(passage) else return])
  focus_after(passage, "accept")
}

pub fn dismiss(passage: Passage) {
  claim cemetery.save never called

  @decisions.dismiss(suggestion_at(passage) else return)
  focus_after(passage, "dismiss")
}

pub fn give(passage: Passage, person: Int) {
  claim cemetery.save never called

  someone = @proposal.people.get(person) else return
  @decisions.give(suggestion_at(passage) else return, someone.who)
}

fn suggestion_at(passage: Passage) -> Suggestion? {
  @proposal.suggestions.first_where(it => it.passage == passage)
}

fn mark(chosen: [Suggestion]) {
  people = copy @proposal.people
  marked = @decisions.accept(desk.open_stone, people, chosen)
  desk.change(it => { it = marked })
}

// The same button of the next row gets the focus, so one key can go down the list.
fn focus_after(passage: Passage, button: Str) {
  left = @proposal.suggestions
  next = left.first_where(it => it.passage.start >= passage.start) else left.last()
  Window.focus(next.map(it => Text("{button}-{it.passage.start}")) else "suggestions")
}
