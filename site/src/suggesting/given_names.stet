// The words that are known to be given names.
import unicode
import ../reading/words { words_of }
import ../records/stone { Stone, carved }

const common_names = """
  Adam Adolf Albert Albin Aleksander Aleksy Alfons Alfred Alojzy Ambroży Anatol Andrzej Antoni
  Apolinary Arkadiusz Artur August Augustyn Bartłomiej Bazyli Benedykt Bernard Błażej Bogdan
  Bogumił Bogusław Bolesław Bronisław Cezary Cyprian Czesław Damian Daniel Dariusz Dionizy Dominik
  Edmund Edward Emil Eugeniusz Eustachy Feliks Ferdynand Filip Florian Franciszek Fryderyk Gabriel
  Gerard Grzegorz Gustaw Henryk Hieronim Hipolit Hubert Ignacy Ireneusz Izydor Jacek Jakub Jan
  Janusz Jarosław Jerzy Joachim Józef Julian Juliusz Kacper Kajetan Kamil Karol Kasper Kazimierz
  Klemens Konrad Konstanty Krzysztof Ksawery Lech Leon Leonard Leopold Leszek Lucjan Ludwik Łukasz
  Maciej Maksymilian Marceli Marcin Marek Marian Mariusz Mateusz Michał Mieczysław Mikołaj Mirosław
  Nikodem Onufry Paweł Piotr Rafał Robert Roch Roman Romuald Rudolf Ryszard Sebastian Seweryn
  Sławomir Stanisław Stefan Sylwester Szczepan Szymon Tadeusz Teodor Teofil Tomasz Wacław Waldemar
  Walenty Walerian Wawrzyniec Wiesław Wiktor Wincenty Witold Władysław Włodzimierz Wojciech Zbigniew
  Zdzisław Zenon Zygmunt

  Adela Agata Agnieszka Albina Aleksandra Alicja Alina Amelia Anastazja Aniela Anna Antonina
  Apolonia Balbina Barbara Beata Bogumiła Bolesława Bożena Bronisława Brygida Cecylia Celina
  Czesława Danuta Dorota Eleonora Elżbieta Emilia Eugenia Ewa Felicja Florentyna Franciszka Gabriela
  Genowefa Gertruda Grażyna Halina Hanna Helena Henryka Honorata Irena Iwona Izabela Jadwiga Janina
  Joanna Jolanta Józefa Julia Julianna Justyna Kamila Karolina Katarzyna Kazimiera Klara Klementyna
  Konstancja Krystyna Kunegunda Leokadia Lidia Lucyna Ludwika Łucja Magdalena Małgorzata Marcjanna
  Maria Marianna Marta Matylda Michalina Mieczysława Mirosława Monika Natalia Olga Otylia Paulina
  Pelagia Petronela Regina Renata Rozalia Sabina Salomea Stanisława Stefania Tekla Teodora Teofila
  Teresa Urszula Wacława Waleria Wanda Weronika Wiesława Wiktoria Władysława Zdzisława Zofia Zuzanna
  """

// Accents are kept, since "Marią" is no nominative.
pub fn spelling_of(word: Str) -> Text { unicode.lower(unicode.nfc(word)) }

// An initial, or the "i" between two names, would otherwise start a person wherever it stood.
pub fn could_be_name(word: Str) -> Bool {
  word.chars.any(unicode.is_letter)
    and not word.bytes.any(byte => byte.is_digit())
    and unicode.grapheme_count(word) > 1
}

// The common names, and every word that's marked as a given name on these stones.
pub fn known_names(stones: [Stone]) -> Set<Text> {
  var names = Set.of(spelling_of(common_names).words().list().map(name => Text(name)))
  for stone in stones {
    for name in names_marked_on(stone) { names.add(name) }
  }

  names
}

pub fn names_marked_on(stone: Stone) -> List<Text> {
  marks = stone.marks.filter(mark => mark.kind == :given_name)
  if marks.is_empty() { return [] }
  words_of(stone.inscription)
    .filter(word => marks.any(mark => mark.passage.covers(word)) and could_be_name(word.text))
    .map(word => spelling_of(word.text))
}

expect known_names([]).size >= 150
