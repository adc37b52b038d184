// Finds the dates and ages on a stone, and which dates are births and deaths.
import ../reading/vocabulary { abbreviations, born_verbs, leading_hedges, links, range_words }
import ../reading/words { could_spell }
import ../records/stone { Kind, Passage }
import ./age_parts { age_from }
import ./amounts { could_be_link, is_before_tie, is_nearly_a_unit, is_year }
import ./date_parts {
  DatePart, begins_old_style, date_part_from, gap_after, gap_before, opens_date,
}
import ./tokens { Stretch, Tokens }

// A date has no kind until a sign or a dash gives it one.
pub data CluePhrase { stretch: Stretch, passage: Passage, kind: Kind? }

pub fn clues_in(tokens: Tokens) -> List<CluePhrase> {
  var parts = List<DatePart>(), ages = List<Found>(), at = 0
  while at < tokens.all.size {
    date = date_part_from(tokens, at)
    is_sure = date is some(part) and (part.is_sure(tokens) or part.names_a_day(tokens))
    if not is_sure and age_from(tokens, at) is some(stretch) {
      at = stretch.last + 1
      ages.push(Found { stretch, next: at, kind: :age })
    } else if date is some(part) {
      parts.push(part)
      at = part.next
    } else {
      at += 1
    }
  }

  found = (dates_from(parts, tokens) + ages).sorted_by(it => it.stretch.first)
  List.filled_by(found.size, i => {
    limit = found.get(i + 1)?.stretch.first else tokens.all.size
    widened(found[i], tokens, limit)
  })
}

// `next` is the token after the phrase, and after any closing "r." or words about the old style.
data Found { stretch: Stretch, next: Int, kind: Kind? = none }

// Puts together the parts of one date, such as "1850 lub 1851", and pairs up births and deaths.
fn dates_from(parts: [DatePart], tokens: Tokens) -> List<Found> {
  var dates = List<Found>(), i = 0
  while i < parts.size {
    var date = copy parts[i]
    before = dates.last()
    var kind: Kind? = none
    if before is some(birth) and birth.kind == :birth { kind = :death }
    var is_date = date.is_date(tokens)
    i += 1
    while parts.get(i) is some(part) {
      if kind is none and is_pair(date, part, tokens) {
        if not is_one_range(date, part, tokens, before?.next) {
          kind = :birth
          break
        }
      } else if not goes_on(date, part, parts.get(i + 1), tokens) {
        break
      }

      is_date = is_date or part.is_date(tokens)
      date = DatePart {
        stretch: Stretch { first: date.stretch.first, last: part.stretch.last },
        next: part.next,
        numbers: date.numbers + part.numbers,
        has_month: date.has_month or part.has_month,
        has_year: date.has_year or part.has_year,
      }

      i += 1
    }

    if is_date {
      dates.push(Found { stretch: date.stretch, next: date.next, kind })
    }
  }

  dates
}

fn is_pair(first: DatePart, second: DatePart, tokens: Tokens) -> Bool {
  first.has_year
    and second.has_year
    and first.next == second.stretch.first
    and tokens.at(first.next - 1).is_before_dash()
}

// "zm. 1914–1918" says when someone died, and either year by itself would rule out the others.
fn is_one_range(first: DatePart, second: DatePart, tokens: Tokens, after_earlier: Int?) -> Bool {
  sign_at = first.stretch.first - 1
  sign = tokens.at(sign_at)
  is_said = tokens.all[first.stretch.first..first.next].any(it => it.is_among(range_words))
  match sign.role {
    :born => is_said or tokens.at(second.next).role == :died
    :died => is_said or sign.is_word() or after_earlier == sign_at
    else => false
  }
}

// Whether a part is more of the date before it.
fn goes_on(date: DatePart, part: DatePart, following: read DatePart?, tokens: Tokens) -> Bool {
  next = tokens.skip(date.next, it => it.is_among(links) or it.role is :hedge | :worn)
  if next < part.stretch.first { return false }
  if following is some(death) and is_pair(part, death, tokens) { return false }
  (last, first) = (tokens.at(date.next - 1), tokens.at(part.stretch.first))

  // A lone "?" may be the "r." that closes the first half of a double date.
  start = tokens.skip(date.next, it => {
    opens_date(it) or it.role == :worn or it.term == "?" or it.is_among(links)
  })

  is_tied = tokens.all[date.next..start].any(could_be_link)
    or tokens.all[date.next - 1..start].any(is_before_tie)
  if is_tied { return true }

  // The year comes first in "1912 r. dnia 3 maja".
  is_day = not part.has_year and (part.has_month or part.names_a_day(tokens))
  (date.numbers == 1 and not date.has_month and is_day)
    or (first.line == last.line and not opens_date(first))
}

// Takes in whatever beside a phrase changes how it's read. `limit` is where the next one begins.
fn widened(found: Found, tokens: Tokens, limit: Int) -> CluePhrase {
  var stretch = found.stretch

  // Only "urodził" tells the reader that "sie" isn't August.
  is_after_sign = tokens.at(stretch.first - 1).is_among(born_verbs)
  if is_after_sign and could_spell(tokens.at(stretch.first).term, "sie") { stretch.first -= 1 }

  // "zm. przed wojną 1914" needn't be in 1914.
  is_after_event = tokens.at(stretch.first - 3).is_sign()
    and tokens.at(stretch.first - 2).role == :hedge
    and tokens.at(stretch.first - 1).role == :plain
    and not tokens.begins_line(stretch.first)
  if is_after_event and is_year(tokens.at(stretch.first)) { stretch.first -= 2 }

  has_style = found.kind != :age and begins_old_style(tokens, found.next - 2)
  if has_style { stretch.last = found.next - 1 }

  // As in "1912 lub później" and "70 rok ukończywszy", but not "1912 blisko Lwowa".
  at = tokens.skip(found.next, it => it.is_among(links))
  word = tokens.at(at)
  is_telling = (word.role == :hedge and not word.is_among(leading_hedges))
    or (word.role == :lived and found.kind == :age)
  is_last = tokens.at(at + 1).role != :plain or tokens.begins_line(at + 1)
  if at < limit and is_telling and is_last and not is_nearly_a_unit(tokens, at) {
    stretch.last = at
  }

  passage = tokens.passage(stretch)
  start = gap_before(tokens, stretch.first) else passage.start

  // The dash after a birth only leads to the death.
  is_before_death = found.kind == :birth and not has_style
  end = if is_before_death { passage.end } else { end_of(stretch, tokens) else passage.end }
  closed = closing_bracket(stretch, found.next, tokens) else end
  CluePhrase { stretch, passage: Passage { start, end: closed }, kind: found.kind }
}

// Where a round bracket that's open at a phrase's end is closed, as in "25 V 1905 (7 VI 1905 r.)".
// `next` is the token after any closing "r.".
fn closing_bracket(stretch: Stretch, next: Int, tokens: Tokens) -> Size? {
  inside = tokens.all[stretch.first..stretch.last].map(it => it.punctuation()).join("")
  if inside.count("(") <= inside.count(")") { return none }
  signs = tokens.all[stretch.last..max(next, stretch.last + 1)].flat_map(it => it.signs)
  sign = try signs.first_where(it => it.text != ".")
  if sign.text == ")" { sign.end } else { none }
}

// Where a phrase ends, if that's in the signs after its last token.
fn end_of(stretch: Stretch, tokens: Tokens) -> Size? {
  (last, after) = (tokens.at(stretch.last), tokens.at(stretch.last + 1))
  if last.signs.first() is some(sign) {
    if sign.text == "]" { return sign.end }
    is_shortened =
      last.is_among(abbreviations) or (last.role != :number and could_spell(last.term, "st"))
    if sign.text == "." and is_shortened { return sign.end }
  }

  if last.role != :number or is_year(last) { return none }
  if after.term == "*" and after.passage.start == last.passage.end { return after.passage.end }

  // The dash in "ur. 3.V.12 – zm. 4.V.80" isn't a gap.
  is_apart = last.signs.first()?.start != last.passage.end
  if is_apart and after.is_sign() and after.line == last.line { none } else { gap_after(last) }
}

// Gives each sign's kind to the next date. `names` has the places of the people's given names.
pub fn with_signs(phrases: [CluePhrase], tokens: Tokens, names: Set<Int>) -> List<CluePhrase> {
  var signed = List<CluePhrase>(), pending: Kind? = none, done = 0
  for phrase in phrases {
    for at in done..=phrase.stretch.last {
      if at > phrase.stretch.first and phrase.kind != :age { break }
      if names.has(at) { pending = none }
      if tokens.at(at).role == :born { pending = :birth }
      if tokens.at(at).role == :died { pending = :death }
    }

    signed.push(CluePhrase { ..phrase, kind: phrase.kind else pending })
    if phrase.kind != :age { pending = none }
    done = phrase.stretch.last + 1
  }

  signed
}
