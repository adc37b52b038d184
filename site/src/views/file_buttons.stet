import icons { Icon }
import uploads
import widgets/menus { Menu, MenuItem }
import ../state/cemetery
import ../state/transfers

pub view FileButtons() {
  <Menu disabled={cemetery.stones.is_empty()}>
    view label() { <Icon name={icons.download}/>"Export" }
    <MenuItem on.click={transfers.download_csv()}>"Index as a table (CSV)"</MenuItem>
    <MenuItem on.click={transfers.download_booklet()}>"Index as a web page (HTML)"</MenuItem>
    <MenuItem on.click={transfers.download_backup()}>"Backup of stones and marks (JSON)"</MenuItem>
  </Menu>
  <uploads.FileButton
    class="ghost"
    accept=".json"
    disabled={cemetery.is_loading}
    on.files={for file in value { transfers.import_backup(file) }}
  >
    <Icon name={icons.upload}/>"Import"
  </uploads.FileButton>
}
