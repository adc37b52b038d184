// The list of stones, from which one is opened.
import icons { Icon }
import ../records/stone { Listed }
import ../state/cemetery
import ../state/desk

pub view StoneList() {
  task show_open_stone {
    restart on desk.current?.id

    if desk.current is some(listed) { Window.reveal_row("stone-list", listed.id) }
  }

  <nav class="stones" aria-label="Stones">
    <button class="primary" on.click={desk.start_new_stone()}>
      <Icon name={icons.plus}/>"New stone"
    </button>
    <ul id="stone-list">
      for listed in cemetery.stones row_height 56 {
        <li><StoneButton listed={listed}/></li>
      }
    </ul>
  </nav>
}

view StoneButton(listed: Listed) {
  <button
    class="plain"
    aria-label={listed.stone.title()}
    aria-current={desk.current?.id == listed.id}
    on.click={desk.open(listed.id)}
  >
    <strong>{listed.stone.title()}</strong>
    <small class="muted">
      if listed.stone.inscription.is_blank() {
        "Nothing typed yet"
      } else {
        {listed.stone.inscription.first_chars(60)}
      }
    </small>
  </button>
}
