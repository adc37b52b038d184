import icons { Icon }
import ../state/desk
import ../state/suggester

pub view SuggestButton(...button) {
  <button disabled={desk.open_stone.inscription.is_blank()} on.click={suggester.suggest()} ...>
    <Icon name={icons.wand_sparkles}/>"Suggest marks"
  </button>
}
