// Getting a range into and out of the browser.
import icons { Icon }
import json
import widgets/menus { Menu, MenuItem }
import ../rules/catalog { empty_catalog }
import ../rules/listing_sheet { write_sheet }
import ../rules/picture_sheet { write_pictures }
import ../rules/sample { sample_catalog }
import ../store
import ./dialogs { PhotosDialog, TextFile, TextFileDialog }
import ./replacing
import ./transfer { download }

type Wanted = text(TextFile) | photos

pub view FileMenu() {
  var wanted: Wanted? = none

  <Menu class="ghost">
    view label() { "File"<Icon name={icons.chevron_down}/> }
    <MenuItem on.click={@wanted = :text(:sheet)}>"Import listings…"</MenuItem>
    <MenuItem on.click={@wanted = :photos}>"Add photos…"</MenuItem>
    <MenuItem
      on.click={download("listings.csv", "text/csv", write_sheet(store.catalog, store.audit))}
    >
      "Export listings"
    </MenuItem>
    <MenuItem on.click={download("pictures.csv", "text/csv", write_pictures(store.catalog))}>
      "Export pictures"
    </MenuItem>
    <hr/>
    <MenuItem on.click={@wanted = :text(:backup)}>"Open a backup…"</MenuItem>
    <MenuItem
      on.click={download(
        "{store.catalog.name}.json",
        "application/json",
        json.encode(store.catalog),
      )}
    >
      "Save a backup"
    </MenuItem>
    <hr/>
    <MenuItem on.click={replacing.start_over(empty_catalog(), "Started an empty range.")}>
      "Start an empty range"
    </MenuItem>
    <MenuItem on.click={replacing.start_over(sample_catalog(), "Loaded the sample.")}>
      "Load the sample"
    </MenuItem>
  </Menu>
  if @wanted is some(:text(kind)) { <TextFileDialog kind={kind} on.close={@wanted = none}/> }
  if @wanted == :photos { <PhotosDialog on.close={@wanted = none}/> }
}
