// Widens a date or an age to take in whatever beside it changes how it's read.
import ../reading/vocabulary { abbreviations, born_verbs, leading_hedges, links }
import ../reading/words { could_spell }
import ../records/stone { Kind, Passage }
import ./amounts { is_nearly_a_unit, is_year }
import ./date_parts { gap_after, gap_before }
import ./tokens { Stretch, Tokens }

// `next` is the token after the phrase, and after any closing "r." or words about the old style.
pub data Found { stretch: Stretch, next: Int, kind: Kind? = none, has_old_style: Bool = false }

// The phrase with the words beside it that belong to it. `limit` is where the next one begins.
pub fn with_words_beside(found: Found, tokens: Tokens, limit: Int) -> Stretch {
  (first, last) = (found.stretch.first, found.stretch.last)
  own_last = if found.has_old_style { found.next - 1 } else { last }
  Stretch {
    first: verb_before_sie(tokens, first) else hedge_before_event(tokens, first) else first,
    last: telling_word_after(found, tokens, limit) else own_last,
  }
}

// Only "urodził" tells the reader that "sie" isn't August.
fn verb_before_sie(tokens: Tokens, first: Int) -> Int? {
  is_sie = could_spell(tokens.at(first).term, "sie")
  if is_sie and tokens.at(first - 1).is_among(born_verbs) { first - 1 } else { none }
}

// "zm. przed wojną 1914" needn't be in 1914.
fn hedge_before_event(tokens: Tokens, first: Int) -> Int? {
  (sign, hedge, event) = (tokens.at(first - 3), tokens.at(first - 2), tokens.at(first - 1))
  names_event = event.role == :plain and is_year(tokens.at(first)) and not tokens.begins_line(first)
  if sign.is_sign() and hedge.role == :hedge and names_event { first - 2 } else { none }
}

// As in "1912 lub później" and "70 rok ukończywszy", but not "1912 blisko Lwowa".
fn telling_word_after(found: Found, tokens: Tokens, limit: Int) -> Int? {
  at = tokens.skip(found.next, it => it.is_among(links))
  word = tokens.at(at)
  is_telling = (word.role == :hedge and not word.is_among(leading_hedges))
    or (word.role == :lived and found.kind == :age)
  is_last = tokens.at(at + 1).role != :plain or tokens.begins_line(at + 1)
  if at < limit and is_telling and is_last and not is_nearly_a_unit(tokens, at) { at } else { none }
}

// The passage of a phrase's words, with any gap, full stop or bracket that belongs to them.
pub fn with_punctuation(found: Found, stretch: Stretch, tokens: Tokens) -> Passage {
  passage = tokens.passage(stretch)

  // The dash after a birth only leads to the death.
  is_before_death = found.kind == :birth and not found.has_old_style
  end = if is_before_death { passage.end } else { end_of(stretch, tokens) else passage.end }
  Passage {
    start: gap_before(tokens, stretch.first) else passage.start,
    end: closing_bracket(stretch, found.next, tokens) else end,
  }
}

// Where a round bracket that's open at a phrase's end is closed, as in "25 V 1905 (7 VI 1905 r.)".
// `next` is the token after any closing "r.".
fn closing_bracket(stretch: Stretch, next: Int, tokens: Tokens) -> Size? {
  inside = tokens.all[stretch.first..stretch.last].map(it => it.punctuation()).join("")
  if inside.count("(") <= inside.count(")") { return none }
  signs = tokens.all[stretch.last..max(next, stretch.last + 1)].flat_map(it => it.signs)
  sign = try signs.first_where(it => it.text != ".")
  if sign.text == ")" { sign.end } else { none }
}

// Where a phrase ends, if that's in the signs after its last token.
fn end_of(stretch: Stretch, tokens: Tokens) -> Size? {
  (last, after) = (tokens.at(stretch.last), tokens.at(stretch.last + 1))
  if last.signs.first() is some(sign) {
    if sign.text == "]" { return sign.end }
    is_shortened =
      last.is_among(abbreviations) or (last.role != :number and could_spell(last.term, "st"))
    if sign.text == "." and is_shortened { return sign.end }
  }

  if last.role != :number or is_year(last) { return none }
  if after.term == "*" and after.passage.start == last.passage.end { return after.passage.end }

  // The dash in "ur. 3.V.12 – zm. 4.V.80" isn't a gap.
  is_apart = last.signs.first()?.start != last.passage.end
  if is_apart and after.is_sign() and after.line == last.line { none } else { gap_after(last) }
}
