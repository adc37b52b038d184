// Which words of an inscription are selected. Words are numbered from 0.
import ../reading/words { Word }
import ./stone { Passage }

// After one click a selection is open, and the next click gives its other end. That way a phrase
// can be selected on a phone, where dragging scrolls the page.
pub data Selection { anchor: Size, head: Size, is_open: Bool = false }

pub fn after_click(before: Selection?, word: Size, extends: Bool) -> Selection {
  if before is some(selection) and (selection.is_open or extends) {
    return Selection { anchor: selection.anchor, head: word }
  }

  Selection { anchor: word, head: word, is_open: true }
}

pub fn after_arrow(before: Selection?, from: Size, to: Size, extends: Bool) -> Selection {
  Selection { anchor: if extends { before?.anchor else from } else { to }, head: to }
}

pub fn Selection.passage(self, words: [Word]) -> Passage? {
  first = try words.get(min(@anchor, @head))
  last = try words.get(max(@anchor, @head))
  Passage { start: first.start, end: last.end }
}
