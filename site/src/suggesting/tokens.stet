// An inscription as the row of words that suggestions are looked for in.
import unicode
import ../dates/ages { Unit }
import ../reading/vocabulary { unit_named }
import ../reading/words { Word, is_among, terms_in, words_of }
import ../records/stone { Passage }
import ./roles { Role, could_be_clue_word, has_known_stem, role_of }

// A word, or a sign that means something, such as "†". "1912r" gives two, with the same passage.
pub data Token {
  passage: Passage = Passage { start: 0, end: 0 },
  text: Text = "",
  term: Text = "",
  role: Role = :plain,
  // Whether it's spelled as a given name is, though it may turn out to be a month, as "Maja" may.
  is_known_name: Bool = false,
  line: Int = -1,
  // The punctuation between this token and the next.
  signs: List<Word> = [],
}

pub fn Token.is_among(self, entries: Str) -> Bool { is_among(@term, entries) }
pub fn Token.is_sign(self) -> Bool { @role is :born | :died }
pub fn Token.is_word(self) -> Bool { is_word(@text) }
pub fn Token.has_digit(self) -> Bool { @term.bytes.any(byte => byte.is_digit()) }
pub fn Token.unit(self) -> Unit? { unit_named(@term).map(((unit, _)) => unit) }
pub fn Token.punctuation(self) -> Text { @signs.map(sign => sign.text).join("") }

pub fn is_dash(sign: Word) -> Bool { sign.text is "-" | "‐" | "‑" | "‒" | "–" | "—" | "−" }

pub fn Token.is_before_dash(self) -> Bool { @signs.any(is_dash) }

// A first letter that's worn off may have been a capital.
pub fn Token.is_capitalized(self) -> Bool {
  @text.chars.any(unicode.is_letter)
    and @text.first_chars(1).chars.any(first => first == '?' or unicode.is_upper(first))
}

fn is_word(text: Str) -> Bool { text.chars.any(c => c == '?' or unicode.is_word_char(c)) }

// The tokens from `first` to `last`, both included.
pub data Stretch { first: Int, last: Int }

// `edge` stands before the first token and after the last, and has the signs that begin the text.
pub type Tokens { pub readonly all: List<Token>, edge: Token }

pub fn Tokens.new(inscription: Str, is_known_name: fn(Str) -> Bool) -> Tokens {
  var tokens = Tokens { all: [], edge: Token {} }, line = 0, done: Size = 0
  for word in words_of(inscription) {
    line += inscription.bytes[done..word.start].count(byte => byte == '\n')
    done = word.end
    for term in terms_in(word) { tokens.add(word, term, line, is_known_name) }
  }

  tokens
}

fn Tokens.add(edit self, word: Word, term: Str, line: Int, is_known_name: fn(Str) -> Bool) {
  passage = Passage { start: word.start, end: word.end }
  var token = Token { passage, text: word.text, term, role: role_of(term), line }
  last = @all.size - 1
  if token.role == :plain and not token.is_word() {
    if last < 0 { @edge.signs.push(word) } else { @all[last].signs.push(word) }
    return
  }

  if joined(@at(last), token) is some(whole) {
    @all[last] = whole
    return
  }

  token.is_known_name = is_known_name(word.text)
  if is_worn_name(token) and not @at(last).is_sign() { token.role = :plain }
  if token.role == :month and unicode.name_key(word.text) == "się" { token.role = :plain }

  // The cross in "Ś. † P." isn't a sign of anyone's death.
  if term == "p" and @at(last - 1).term == "s" and @at(last).role == :died {
    if not @at(last).is_word() { @all[last].role = :plain }
  }

  @all.push(token)
}

// One token for "z górą", or for a word of a clue that's broken at the end of a line.
fn joined(first: Token, second: Token) -> Token? {
  is_broken = first.line < second.line and first.is_before_dash() and first.role != :number
  term: Text = if is_broken { first.term + second.term } else { "{first.term}_{second.term}" }
  role = role_of(term)
  if role != :hedge and not (is_broken and role is :spelled | :month | :unit | :lived) {
    return none
  }

  if has_known_stem(first.term) and not (is_broken and is_ending(first, second)) { return none }

  passage = Passage { start: first.passage.start, end: second.passage.end }
  if first.is_word() { Token { ..first, passage, term, role, signs: [] } } else { none }
}

// The "szy" of "dożyw-szy", but not a name that follows a dash.
fn is_ending(first: Token, second: Token) -> Bool {
  first.signs[0].start == first.passage.end
    and is_dash(first.signs[0])
    and second.role == :plain
    and (not second.is_capitalized() or first.text == unicode.upper(first.text))
}

fn is_worn_name(token: Token) -> Bool {
  token.role == :worn
    and token.is_capitalized()
    and not token.has_digit()
    and not could_be_clue_word(token.term)
}

pub fn Tokens.at(self, at: Int) -> read Token {
  if 0 <= at < @all.size { @all[at] } else { @edge }
}

pub fn Tokens.begins_line(self, at: Int) -> Bool { @at(at - 1).line != @at(at).line }

// The first token from `at` on that isn't one to pass over.
pub fn Tokens.skip(self, at: Int, is_passed: fn(Token) -> Bool) -> Int {
  var next = at
  while next < @all.size and is_passed(@at(next)) { next += 1 }
  next
}

pub fn Tokens.passage(self, stretch: Stretch) -> Passage {
  Passage { start: @at(stretch.first).passage.start, end: @at(stretch.last).passage.end }
}
