// Cuts an inscription into the pieces that are drawn, each with the marks that lie on it.
import ../reading/words { words_of }
import ./stone { Kind, Passage, Stone }

// A word, or else the space between two. `begins` has the kinds of the marks that start here.
pub data Piece { passage: Passage, text: Text, word: Size?, people: List<Size>, begins: List<Kind> }

pub fn pieces_of(stone: Stone) -> List<Piece> {
  var pieces = List<Piece>(), at: Size = 0
  for index, word in words_of(stone.inscription) {
    if at < word.start {
      pieces.push(piece_at(stone, Passage { start: at, end: word.start }, none))
    }

    pieces.push(piece_at(stone, Passage { start: word.start, end: word.end }, index))
    at = word.end
  }

  pieces
}

fn piece_at(stone: Stone, passage: Passage, word: Size?) -> Piece {
  marks = stone.marks.filter(mark => mark.passage.overlaps(passage))
  Piece {
    passage,
    text: stone.inscription.slice(passage.start, passage.end) else panic("words are whole letters"),
    word,
    people: stone.people().filter(person => marks.any(mark => mark.person == person)),
    begins: Kind.all.filter(
      kind => marks.any(mark => mark.kind == kind and mark.passage.start >= passage.start)
    ),
  }
}
