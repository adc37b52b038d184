// Finds the dates and ages on a stone, and which dates are births and deaths.
import ../reading/vocabulary { links, range_words }
import ../records/stone { Kind, Passage }
import ./age_parts { age_from }
import ./amounts { could_be_link, is_before_tie }
import ./date_parts { DatePart, date_part_from, opens_date }
import ./edges { Found, with_punctuation, with_words_beside }
import ./tokens { Stretch, Tokens }

// A date has no kind until a sign or a dash gives it one.
pub data CluePhrase { stretch: Stretch, passage: Passage, kind: Kind? }

pub fn clues_in(tokens: Tokens) -> List<CluePhrase> {
  var parts = List<DatePart>(), ages = List<Found>(), at = 0
  while at < tokens.all.size {
    date = date_part_from(tokens, at)
    is_sure = date is some(part) and (part.is_sure(tokens) or part.names_a_day(tokens))
    if not is_sure and age_from(tokens, at) is some(stretch) {
      at = stretch.last + 1
      ages.push(Found { stretch, next: at, kind: :age })
    } else if date is some(part) {
      parts.push(part)
      at = part.next
    } else {
      at += 1
    }
  }

  found = (dates_from(parts, tokens) + ages).sorted_by(it => it.stretch.first)
  List.filled_by(found.size, i => {
    limit = found.get(i + 1)?.stretch.first else tokens.all.size
    stretch = with_words_beside(found[i], tokens, limit)
    CluePhrase {
      stretch,
      passage: with_punctuation(found[i], stretch, tokens),
      kind: found[i].kind,
    }
  })
}

// Puts together the parts of one date, such as "1850 lub 1851", and pairs up births and deaths.
fn dates_from(parts: [DatePart], tokens: Tokens) -> List<Found> {
  var dates = List<Found>(), i = 0
  while i < parts.size {
    var date = copy parts[i]
    before = dates.last()
    var kind: Kind? = none
    if before is some(birth) and birth.kind == :birth { kind = :death }
    var is_date = date.is_date(tokens)
    i += 1
    while parts.get(i) is some(part) {
      if kind is none and is_pair(date, part, tokens) {
        if not is_one_range(date, part, tokens, before?.next) {
          kind = :birth
          break
        }
      } else if not goes_on(date, part, parts.get(i + 1), tokens) {
        break
      }

      is_date = is_date or part.is_date(tokens)
      date = DatePart {
        stretch: Stretch { first: date.stretch.first, last: part.stretch.last },
        next: part.next,
        numbers: date.numbers + part.numbers,
        has_month: date.has_month or part.has_month,
        has_year: date.has_year or part.has_year,
        has_old_style: part.has_old_style,
      }

      i += 1
    }

    if is_date {
      dates.push(Found {
        stretch: date.stretch,
        next: date.next,
        kind,
        has_old_style: date.has_old_style,
      })
    }
  }

  dates
}

fn is_pair(first: DatePart, second: DatePart, tokens: Tokens) -> Bool {
  first.has_year
    and second.has_year
    and first.next == second.stretch.first
    and tokens.at(first.next - 1).is_before_dash()
}

// "zm. 1914–1918" says when someone died, and either year by itself would rule out the others.
fn is_one_range(first: DatePart, second: DatePart, tokens: Tokens, after_earlier: Int?) -> Bool {
  sign_at = first.stretch.first - 1
  sign = tokens.at(sign_at)
  is_said = tokens.all[first.stretch.first..first.next].any(it => it.is_among(range_words))
  match sign.role {
    :born => is_said or tokens.at(second.next).role == :died
    :died => is_said or sign.is_word() or after_earlier == sign_at
    else => false
  }
}

// Whether a part is more of the date before it.
fn goes_on(date: DatePart, part: DatePart, following: read DatePart?, tokens: Tokens) -> Bool {
  next = tokens.skip(date.next, it => it.is_among(links) or it.role is :hedge | :worn)
  if next < part.stretch.first { return false }
  if following is some(death) and is_pair(part, death, tokens) { return false }
  (last, first) = (tokens.at(date.next - 1), tokens.at(part.stretch.first))

  // A lone "?" may be the "r." that closes the first half of a double date.
  start = tokens.skip(date.next, it => {
    opens_date(it) or it.role == :worn or it.term == "?" or it.is_among(links)
  })

  is_tied = tokens.all[date.next..start].any(could_be_link)
    or tokens.all[date.next - 1..start].any(is_before_tie)
  if is_tied { return true }

  // The year comes first in "1912 r. dnia 3 maja".
  is_day = not part.has_year and (part.has_month or part.names_a_day(tokens))
  (date.numbers == 1 and not date.has_month and is_day)
    or (first.line == last.line and not opens_date(first))
}

// Gives each sign's kind to the next date. `names` has the places of the people's given names.
pub fn with_signs(phrases: [CluePhrase], tokens: Tokens, names: Set<Int>) -> List<CluePhrase> {
  var signed = List<CluePhrase>(), pending: Kind? = none, done = 0
  for phrase in phrases {
    for at in done..=phrase.stretch.last {
      if at > phrase.stretch.first and phrase.kind != :age { break }
      if names.has(at) { pending = none }
      if tokens.at(at).role == :born { pending = :birth }
      if tokens.at(at).role == :died { pending = :death }
    }

    signed.push(CluePhrase { ..phrase, kind: phrase.kind else pending })
    if phrase.kind != :age { pending = none }
    done = phrase.stretch.last + 1
  }

  signed
}
