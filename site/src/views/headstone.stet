// The inscription, drawn as a headstone.
import markup
import ../records/lettering { Piece, pieces_of }
import ../records/stone { Kind }
import ../state/desk
import ../state/marker
import ../state/suggester
import ./colors { color_of }

// These have to fit under a short word.
table short_label(kind: Kind) -> Str {
  :given_name  => "name"
  :surname     => "surname"
  :maiden_name => "née"
  :birth       => "born"
  :death       => "died"
  :age         => "age"
}

pub view Headstone() {
  <div class="headstone">
    if desk.is_transcribing { <Transcription/> } else { <Inscription/> }
  </div>
}

// A phone mustn't "correct" an old spelling.
view Transcription() {
  <textarea
    id="inscription"
    key={desk.current?.id}
    class="inscription"
    aria-label="Inscription"
    lang="pl"
    placeholder="Type it as it's carved,\nwith ? for each worn digit"
    spellcheck="false"
    autocorrect="off"
    autocapitalize="off"
    value={desk.open_stone.inscription}
    on.input={desk.type_inscription(value)}
  ></textarea>
}

view Inscription() {
  live pieces = pieces_of(desk.open_stone)

  <p class="inscription" lang="pl">
    for i, piece in @pieces key i { <Lettering piece={piece}/> }
  </p>
}

view Lettering(piece: Piece) {
  live is_selected = marker.passage?.overlaps(piece.passage) else false

  if piece.word is some(word) {
    <WordButton word={word} class.selected={@is_selected}>
      {piece.text}<Underlines piece={piece}/><SuggestionBox piece={piece}/>
    </WordButton>
  } else {
    <span class="piece" class.space={not piece.text.has('\n')} class.selected={@is_selected}>
      {piece.text}<Underlines piece={piece}/><SuggestionBox piece={piece}/>
    </span>
  }
}

// The Tab key stops at just one word, and the arrows move from there.
view WordButton(word: Size, children: view(), ...button) {
  <button
    id="word-{word}"
    class="piece"
    tabindex={if word == (marker.selected?.head else 0) { 0 } else { -1 }}
    on.click={marker.click(word, event.shift)}
    on.pointerdown={if event.button == 0 and not event.touch { marker.press(word) }}
    on.pointerenter={marker.drag_to(word)}
    on.keydown={match event.key {
      "ArrowLeft" => marker.step(word, -1, event.shift)
      "ArrowRight" => marker.step(word, 1, event.shift)
      else => {}
    }}
    ...
  >
    children()
  </button>
}

view Underlines(piece: Piece) {
  // A line break has no width to underline.
  if piece.people.is_empty() or piece.text.has('\n') { return }

  <span
    class="underlines"
    aria-hidden="true"
    data-label={markup.attribute_text(piece.begins.map(short_label).join(" · "))}
  >
    for person in piece.people { <i class={color_of(person)}></i> }
  </span>
}

// This piece's part of the dashed box around a suggestion.
view SuggestionBox(piece: Piece) {
  live found = suggester.proposal.suggestions.first_where(it => it.passage.overlaps(piece.passage))

  if @found is some(suggestion) and not piece.text.has('\n') {
    is_first = suggestion.passage.start == piece.passage.start
    label: Text = if is_first { "{short_label(suggestion.kind)}?" } else { "" }
    <span
      class="suggested {color_of(suggestion.people[0])}"
      class.first={is_first}
      class.last={suggestion.passage.end == piece.passage.end}
      class.shared={suggestion.people.size > 1}
      aria-hidden="true"
      data-label={markup.attribute_text(label)}
    ></span>
  }
}
