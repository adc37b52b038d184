// Files the masculine, feminine and plural forms of a Polish surname under one family. Names are in
// lower case here, and keep their Polish letters, since Bąk and Bak are different families.
import unicode
import ./words { is_among, words_of }

// Words that go with a surname but aren't one, as in "z domu Nowak" or "primo voto Kowalska".
const particles = "z ze d domu de domo von vel nee née primo secundo voto v o rodzina rodziny"

// The surnames in some marked words. A double name has two.
pub fn surnames_in(text: Str) -> List<Text> {
  words_of(unicode.lower(unicode.nfc(text)))
    .map(word => word.text)
    .filter(name => name.chars.any(unicode.is_letter) and not is_among(name, particles))
}

// Some endings can only be undone by finding a relative. Zarębina is the wife of a Zaręba, but
// Kalina is just Kalina. So this holds the surnames of the whole cemetery.
pub type Families { names: Set<Text>, by_stem: Map<Text, Text> }

pub fn Families.new(names: [Text]) -> Families {
  // Sorting settles a tie in the same way whichever stone came first.
  Families { names: Set.of(names), by_stem: Map.of(names.sorted(), name => (stem_of(name), name)) }
}

// The heading that a surname is filed under, such as "Kowalski / Kowalska" or "Nowak".
pub fn Families.heading(self, name: Str) -> Text {
  base = @base_form(name)
  match ski_stem(base) {
    some(stem) => "{capitalized(stem)}ki / {capitalized(stem)}ka"
    none => capitalized(base)
  }
}

// The forms that someone might search for this surname by, whether or not any stone has them.
pub fn Families.search_forms(self, name: Str) -> List<Text> {
  base = @base_form(name)
  if ski_stem(base) is some(stem) { return ["{stem}ki", "{stem}ka", "{stem}cy"] }
  if without_ending(base, "y i") is some(stem) { return [base, "{stem}a"] }
  stem = stem_of(base)

  // A name in -a may be an adjective such as Cicha, or a noun such as Zaręba.
  if base.ends_with("a") { return [base, "{stem}y", "{stem}ina", "{stem}owa"] }
  [base, "{stem}owa", "{stem}ówna", "{stem}owie"]
}

fn Families.base_form(self, name: Str) -> Text {
  if ski_stem(name) is some(stem) { return "{stem}ki" }
  if @relative(name, "a ej ego ych iej iego ich", "y i") is some(adjective) { return adjective }
  if @relative(name, "ina yna iny yny inej ynej ianka anka", "a") is some(noun) { return noun }
  stem = without_ending(name, "owa owej ówna ówny ównej owna owie ów") else return name
  if @names.has(stem) { return stem }
  if @names.has("{stem}ow") { return "{stem}ow" }
  @by_stem.get(stem) else likely_name(stem)
}

// A surname in the cemetery that's this one with one of `endings` changed to one of `others`.
fn Families.relative(self, name: Str, endings: Str, others: Str) -> Text? {
  for ending in endings.words() {
    stem = without_ending(name, ending) else continue
    for other in others.words() {
      if @names.has(stem + other) { return stem + other }
    }
  }

  none
}

// Nouns that only look like the feminine of a name in -ski.
const nouns_in_ska = "deska kreska laska łaska maska miska pliska troska klęska gąska"

// What comes before -ki in any form of a name in -ski, -cki or -dzki.
fn ski_stem(name: Str) -> Text? {
  if is_among(name, nouns_in_ska) { return none }
  stem = try without_ending(name, "ki ka cy kie kiego kiej kiemu kich kim ką")
  if ["s", "c", "dz"].any(ending => stem.ends_with(ending)) { stem } else { none }
}

// What's left has to have a vowel, or Sowa would be the wife of an S.
fn without_ending(name: Str, endings: Str) -> Text? {
  for ending in endings.words() {
    if name.strip_suffix(ending) is some(stem) and stem.chars.any(is_vowel) { return stem }
  }

  none
}

fn is_vowel(letter: Char) -> Bool { "aąeęioóuy".chars.any(vowel => vowel == letter) }

// How the end of a name changes before -owa or -ówna. The first that fits is used.
const irregular_stems = [
  ("kozioł", "kozł"), ("orzeł", "orł"), ("gołąb", "gołębi"), ("mróz", "mroz"),
  ("kwiecień", "kwietni"), ("stępień", "stępni"), ("ś", "si"), ("ń", "ni"), ("ć", "ci"),
  ("ź", "zi"),
]

// These lose a vowel, and there's no telling afterward which one it was.
const shortened_stems = [
  ("iel", "l"), ("niec", "ńc"), ("iec", "c"), ("ek", "k"), ("el", "l"), ("eł", "ł"), ("ec", "c"),
  ("a", ""), ("o", ""), ("-", ""),
]

fn stem_of(name: Str) -> Text {
  changed(name, irregular_stems) else (changed(name, shortened_stems) else name)
}

fn changed(name: Str, changes: [(Str, Str)]) -> Text? {
  (from, to) = try changes.first_where(((from, _)) => name.ends_with(from))
  name.trim_suffix(from) + to
}

// Dudkowa's husband may be Dudek, Dudka or Dudko, so until one is found she's filed under "Dudk-".
fn likely_name(stem: Str) -> Text {
  if changed(stem, irregular_stems.map(((from, to)) => (to, from))) is some(name) { return name }
  has_lost_vowel = without_ending(stem, "k l ł c") is some(rest)
    and rest.char_list().last() is some(letter)
    and not is_vowel(letter)
  if has_lost_vowel { "{stem}-" } else { stem }
}

fn capitalized(name: Str) -> Text {
  first = name.first_chars(1)
  unicode.upper(first) + name.trim_prefix(first)
}
