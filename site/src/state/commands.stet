// The keyboard shortcuts for marking a stone.
import widgets/shortcuts { Command }
import ../records/stone { Kind, Target }
import ./desk
import ./marker
import ./suggester

pub type Action = mark(Kind) | choose(Target) | add_person | suggest | clear | undo | redo

pub table key_for(kind: Kind) -> Str {
  :given_name  => "g"
  :surname     => "s"
  :maiden_name => "m"
  :birth       => "b"
  :death       => "d"
  :age         => "a"
}

const for_kinds =
  Kind.all.map(kind => Command { id: Action.mark(kind), label: kind.label, keys: key_for(kind) })

live for_people = desk.persons.filter(person => person.number < 9).map(person => Command {
  id: Action.choose(:person(person.number)),
  label: "Mark for {person.short_name()}",
  keys: "{person.number + 1}",
})

const others: List<Command<Action>> = [
  Command { id: :choose(:everyone), label: "Mark for everyone", keys: "e" },
  Command { id: :add_person, label: "Add a person", keys: "p" },
  Command { id: :suggest, label: "Suggest marks", keys: "u" },
  Command { id: :clear, label: "Clear the selection", keys: "escape" },
  Command { id: :undo, label: "Undo", keys: "mod+z" },
  Command { id: :redo, label: "Redo", keys: "mod+shift+z" },
]

pub live all = for_kinds + @for_people + others

var listener = shortcuts.Listener()

pub fn press(key: KeyEvent) {
  chosen = @listener.press(key, @all) else return
  match chosen {
    :mark(kind) => marker.mark_as(kind)
    :choose(target) => marker.choose(target)
    :add_person => marker.add_person()
    :suggest => suggester.suggest()
    :clear => marker.clear()
    :undo => desk.undo_step()
    :redo => desk.redo_step()
  }
}
