import icons { Icon }
import widgets/menus { Menu, MenuItem }
import ../state/cemetery
import ../state/transfers

pub view FileButtons() {
  <Menu disabled={cemetery.stones.is_empty()}>
    view label() { <Icon name={icons.download}/>"Export" }
    <MenuItem on.click={transfers.download_csv()}>"Index as a table (CSV)"</MenuItem>
    <MenuItem on.click={transfers.download_booklet()}>"Index as a web page (HTML)"</MenuItem>
  </Menu>
}
