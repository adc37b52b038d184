// The inscription, drawn as a headstone.
import markup
import ../records/lettering { Piece, pieces_of }
import ../records/stone { Kind }
import ../state/desk
import ./colors { color_of }

// These have to fit under a short word.
table short_label(kind: Kind) -> Str {
  :given_name  => "name"
  :surname     => "surname"
  :maiden_name => "née"
  :birth       => "born"
  :death       => "died"
  :age         => "age"
}

pub view Headstone() {
  live pieces = pieces_of(desk.open_stone)

  <div class="headstone">
    <p class="inscription" lang="pl">
      for i, piece in @pieces key i {
        <Lettering piece={piece}/>
      }
    </p>
  </div>
}

view Lettering(piece: Piece) {
  <span class="piece">
    {piece.text}
    <Underlines piece={piece}/>
  </span>
}

view Underlines(piece: Piece) {
  if piece.people.is_empty() { return }

  <span
    class="underlines"
    aria-hidden="true"
    data-label={markup.attribute_text(piece.begins.map(short_label).join(" · "))}
  >
    for person in piece.people { <i class={color_of(person)}></i> }
  </span>
}
