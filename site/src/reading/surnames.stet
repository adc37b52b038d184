// Files the masculine, feminine and plural forms of a Polish surname under one family. Names are in
// lower case here, and keep their Polish letters, since Bąk and Bak are different families.
import unicode
import ./words { is_among, words_of }

// Words that go with a surname but aren't one, as in "z domu Nowak" or "primo voto Kowalska".
const particles = """
  z ze d zd domu de domo ur urodzona nee née von vel oraz rodzina rodziny
  voto v primo secundo tertio i ii iii o mo do
  """

// The surnames in some marked words. A double name has two.
pub fn surnames_in(text: Str) -> List<Text> {
  words_of(unicode.lower(unicode.nfc(text)))
    .map(word => word.text)
    .filter(name => name.chars.any(unicode.is_letter))
    .filter(name => not name[0].is_digit() and not is_among(name, particles))
}

// Some endings can only be undone by finding a relative. Zarębina is the wife of a Zaręba, but
// Kalina is just Kalina. So this holds the surnames of the whole cemetery. `husbands` has them by
// the `likely_name` that their wives would otherwise be filed under.
pub type Families { names: Set<Text>, husbands: Map<Text, Text> }

// A surname, and a stem that its wives may have.
data Candidate { name: Text, stem: Text, rank: Int, is_usual: Bool }

pub fn Families.new(names: [Text]) -> Families {
  distinct_names = Set.of(names)
  var candidates = List<Candidate>()
  for name in distinct_names {
    if is_second_spelling(name) { continue }
    for at, stem in stems_of(name) {
      candidates.push(Candidate { rank: rank_as_husband(name), is_usual: at == 0, name, stem })
    }
  }

  // The last one wins, so sorting settles a tie in the same way whichever stone came first.
  candidates.sort_by(it => (it.rank, it.is_usual, it.name[..]))
  Families {
    names: distinct_names,
    husbands: Map.of(candidates, it => (likely_name(it.stem), it.name)),
  }
}

// The genitive of Kozioł is Kozła, or else Kozioła. Each keeps its own heading, so if both could
// have the wives, marking one would take them from the other.
fn is_second_spelling(name: Str) -> Bool {
  stem = name.strip_suffix("a") else return false
  changed(likely_name(stem), irregular_stems) is some(usual_stem) and usual_stem != stem
}

// A name that may be another's genitive ranks below it: Wróbla below Wróbel, and Kani below Kania.
fn rank_as_husband(name: Str) -> Int {
  if name.ends_with("i") { 0 } else if name.ends_with("a") { 1 } else { 2 }
}

// The heading that a surname is filed under, such as "Kowalski / Kowalska" or "Nowak".
pub fn Families.heading(self, name: Str) -> Text {
  base = @base_form(name)
  if ski_stem(base) is some(stem) { return "{capitalized(stem)}ki / {capitalized(stem)}ka" }
  other = @paired_with(base) else return capitalized(base)
  "{capitalized(base)} / {capitalized(other)}"
}

// The marked name in -a that's filed under this one. Cichy and Cicha can't be told from Zaręby and
// Zaręba, where it's the name in -a that people look for.
fn Families.paired_with(self, base: Str) -> Text? {
  [@relative(base, "y i", "a"), @relative(base, "i", "ia")]
    .filter_map(other => other)
    .first_where(other => @base_form(other) == base)
}

// The forms that someone might search for this surname by, whether or not any stone has them.
pub fn Families.search_forms(self, name: Str) -> List<Text> {
  men = husbands_in_a(name)
  forms = @forms_of(@base_form(name))
  if men.any(man => @names.has(man)) { forms } else { forms + men }
}

fn Families.forms_of(self, base: Str) -> List<Text> {
  if ski_stem(base) is some(stem) { return ["{stem}ki", "{stem}ka", "{stem}cy"] }
  if @names.has(base) and without_ending(base, "y i") is some(stem) {
    if @paired_with(base) is some(other) { return [base, other] + wives_of(other) }

    // Długi gives Długa, but Średni gives Średnia.
    return [base, if without_ending(base, "y ki gi") is none { "{base}a" } else { "{stem}a" }]
  }

  stem = stem_of(base)

  // A name in -a may be an adjective such as Cicha, or a noun such as Zaręba.
  if base.ends_with("a") { return [base, "{stem}y"] + wives_of(base) }
  men: List<Text> = if @names.has(base) { [base] } else { [base] + possible_husbands(stem) }
  men + stems_of(base).flat_map(it => [Text("{it}owa"), "{it}ówna", "{it}owie"])
}

// A name is filed wherever its relative is, so a name that moves takes its family along.
fn Families.base_form(self, name: Str) -> Text {
  if ski_stem(name) is some(stem) { return "{stem}ki" }
  if @relative(name, adjective_endings, "y i") is some(adjective) { return @base_form(adjective) }
  if @relative(name, "ia", "i") is some(soft_adjective) { return @base_form(soft_adjective) }
  if husbands_in_a(name).first_where(man => @names.has(man)) is some(man) { return @base_form(man) }
  if @family_stem(name) is some(stem) {
    if @husband(stem) is some(husband) { return @base_form(husband) }
    return if @goes_with_owy(stem) { @base_form("{stem}owy") } else { likely_name(stem) }
  }

  // Czarna goes to Czarny before Czarni, who mustn't be left behind.
  has_form_in_a = @relative(name, "i", "a") is not none
  if has_form_in_a and @relative(name, "i", "y") is some(other) { @base_form(other) } else { name }
}

const adjective_endings = "a ej ego ych iej iego ich"
const endings_for_nouns_in_a = "ina yna iny yny inej ynej ianka anka ianki anki"
const family_endings = "owa owej owi owie ów ówna ówny ównej"

// How a name in -a ends, how that changes in a woman's form, and the ending that his wife has. Rows
// that change alike are in Polish order, which decides between Skarga and Skarha for Skarżyna.
const softened_endings = [
  ("da", "dz", "ina"), ("ta", "c", "ina"), ("ra", "rz", "yna"), ("ła", "l", "ina"),
  ("ka", "cz", "yna"), ("cha", "sz", "yna"), ("ga", "ż", "yna"), ("ha", "ż", "yna"),
  ("nia", "n", "ina"),
]

// The names in -a that a form such as Dudzina or Sroczanki may be from. Those that need no change
// come first.
fn husbands_in_a(name: Str) -> List<Text> {
  stems = endings_for_nouns_in_a.words().list().filter_map(ending => without_ending(name, ending))
  var men = stems.map(stem => Text("{stem}a"))
  for stem in stems {
    for (his, hers, _) in softened_endings {
      if stem.strip_suffix(hers) is some(start) { men.push(start + his) }
    }
  }

  men
}

// What the wife of a man in -a may be called.
fn wives_of(man: Str) -> List<Text> {
  stem = stem_of(man)
  wives: List<Text> = ["{stem.trim_suffix("i")}ina", "{stem}owa"]
  (his, hers, ending) =
    softened_endings.first_where(((his, _, _)) => man.ends_with(his)) else return wives
  wives + [man.trim_suffix(his) + hers + ending]
}

// What's left of Nowakowa, Nowakówna or Nowakowi without the ending.
fn Families.family_stem(self, name: Str) -> Text? {
  if without_ending(name, "{family_endings} owna") is some(stem) { return stem }

  // Nowakowny is Nowakówny without its accent, but Cudowny is a surname. Only relatives can tell.
  stem = try without_ending(name, "owny")
  has_family = @husband(stem) is not none or @relative(name, "owny", family_endings) is not none
  if has_family { stem } else { none }
}

// The marked surname that a wife's or a daughter's form with this stem was made from.
fn Families.husband(self, stem: Str) -> Text? {
  if @names.has(stem) and not stem.ends_with("i") { return stem }
  if @names.has("{stem}ow") { return "{stem}ow" }
  @husbands.get(likely_name(stem))
}

// Dąbrowa passes for the wife of a Dąbr until Dąbrowy is marked, and then Dąbrowie has to move with
// it. But a dative such as Borowi shows that there really is a Bor, whose family stays with him.
fn Families.goes_with_owy(self, stem: Str) -> Bool {
  @names.has("{stem}owy")
    and (@names.has("{stem}owa") or @names.has("{stem}owej"))
    and not @names.has("{stem}owi")
}

// A surname in the cemetery that's this one with one of `endings` changed to one of `others`.
fn Families.relative(self, name: Str, endings: Str, others: Str) -> Text? {
  for ending in endings.words() {
    stem = without_ending(name, ending) else continue
    for other in others.words() {
      if @names.has(stem + other) { return stem + other }
    }
  }

  none
}

// Nouns that only look like the feminine of a name in -ski.
const nouns_in_ska = "deska kreska laska łaska maska miska pliska troska klęska gąska"

// What comes before -ki in any form of a name in -ski, -cki or -dzki.
fn ski_stem(name: Str) -> Text? {
  if is_among(name, nouns_in_ska) { return none }
  stem = try without_ending(name, "ki ka cy kie kiego kiej kiemu kich kim ką")
  if ["s", "c", "dz"].any(ending => stem.ends_with(ending)) { stem } else { none }
}

// What's left has to have a vowel, or Sowa would be the wife of an S.
fn without_ending(name: Str, endings: Str) -> Text? {
  for ending in endings.words() {
    if name.strip_suffix(ending) is some(stem) and stem.chars.any(is_vowel) { return stem }
  }

  none
}

fn is_vowel(letter: Char) -> Bool { "aąeęioóuy".chars.any(vowel => vowel == letter) }

// How the end of a name changes before -owa or -ówna. The first that fits is used.
const irregular_stems = [
  ("kozioł", "kozł"), ("orzeł", "orł"), ("gołąb", "gołębi"), ("mróz", "mroz"),
  ("kwiecień", "kwietni"), ("stępień", "stępni"), ("ś", "si"), ("ń", "ni"), ("ć", "ci"),
  ("ź", "zi"),
]

// These lose a vowel, and there's no telling afterward which one it was.
const shortened_stems = [
  ("iel", "l"), ("niec", "ńc"), ("iec", "c"), ("ek", "k"), ("el", "l"), ("eł", "ł"), ("ec", "c"),
  ("a", ""), ("o", ""), ("-", ""),
]

fn stem_of(name: Str) -> Text {
  changed(name, irregular_stems) else (changed(name, shortened_stems) else name)
}

// Only some names with these endings change so: Majcher gives Majchrowa, but Miller Millerowa.
const occasional_stems = [
  ("dzień", "dni"), ("sień", "śni"), ("ień", "ni"), ("eń", "ni"), ("ieć", "ci"), ("eć", "ci"),
  ("rzec", "rc"), ("siek", "śk"), ("ciek", "ćk"), ("ziek", "źk"), ("niek", "ńk"), ("ieł", "ł"),
  ("cioł", "tł"), ("ier", "r"), ("er", "r"), ("en", "n"), ("b", "bi"), ("p", "pi"), ("w", "wi"),
  ("nde", "nd"), ("nge", "ng"), ("nke", "nk"), ("auze", "auz"),
]

// Every stem that a wife's form of this name may have, with the usual one first. A vowel may change
// too, as Sokół gives Sokołowa, and Dąb Dębowa.
fn stems_of(name: Str) -> List<Text> {
  var stems: List<Text> = [stem_of(name)]
  if name.ends_with("ów") { return stems }
  for form in [name, with_last_vowel(with_last_vowel(name, "ó", "o"), "ą", "ę")] {
    for stem in [stem_of(form), changed(form, occasional_stems) else stem_of(form)] {
      if not stems.has(stem) { stems.push(stem) }
    }
  }

  stems
}

// The names that a wife's stem may have come from. Nobody is filed by these, since they're guesses.
fn possible_husbands(stem: Str) -> List<Text> {
  var names: List<Text> = ["{stem}a"]
  for (ending, short) in shortened_stems[..] + occasional_stems {
    start = stem.strip_suffix(short) else continue
    seam = [start.char_list().last(), ending.char_list().first()].filter_map(letter => letter)
    if not short.is_empty() and not seam.all(is_vowel) { names.push(start + ending) }
  }

  plain = likely_name(stem).trim_suffix("i")
  nasal = with_last_vowel(plain, "ę", "ą")
  if nasal != plain { names.push(nasal) }
  names
}

// The name with its last vowel changed, if that's `from` and a consonant follows it.
fn with_last_vowel(name: Str, from: Str, to: Str) -> Text {
  at = name.bytes.find_last_bytes(from) else return name
  (start, end) = (name.first_bytes(at), name.last_bytes(name.size - at - from.size))
  if end.is_empty() or end.chars.any(is_vowel) { name } else { start + to + end }
}

fn changed(name: Str, changes: [(Str, Str)]) -> Text? {
  (from, to) = try changes.first_where(((from, _)) => name.ends_with(from))
  name.trim_suffix(from) + to
}

// Dudkowa's husband may be Dudek, Dudka or Dudko, so until one is found she's filed under "Dudk-".
fn likely_name(stem: Str) -> Text {
  if changed(stem, irregular_stems.map(((from, to)) => (to, from))) is some(name) { return name }
  has_lost_vowel = without_ending(stem, "k l ł c") is some(rest)
    and rest.char_list().last() is some(letter)
    and not is_vowel(letter)
  if has_lost_vowel { "{stem}-" } else { stem }
}

fn capitalized(name: Str) -> Text {
  first = name.first_chars(1)
  unicode.upper(first) + name.trim_prefix(first)
}
