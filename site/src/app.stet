import widgets/dialog
import widgets/shortcuts
import widgets/tabs
import widgets/toasts
import widgets/tooltips
import ./listings/listings_screen { ListingsScreen }
import ./navigation { Screen }
import ./outline/outline_screen { OutlineScreen }
import ./parts/photo_chooser { PhotoChooser }
import ./parts/photos { PhotoProgress }
import ./parts/removing
import ./parts/reports { Reports }
import ./rules/list_commands { mark_all_taken }
import ./rules/listing { Listing }
import ./rules/listing_sheet { apply_sheet }
import ./rules/marking { mark_each_taken, mark_taken }
import ./rules/outline
import ./rules/photo_library { record_photo }
import ./rules/sample { sample_catalog }
import ./setup/cameras_screen { CamerasScreen }
import ./setup/range_screen { RangeScreen }
import ./shoot/shoot_screen { ShootScreen }
import ./sketch/sketch { Weaves }
import ./store
import ./toolbar { Toolbar }

// Every shot is attached by one of these, so no command gets around their claims.
claim never uses Listing.attach except [mark_taken, record_photo, apply_sheet, sample_catalog]

// No command can mark a day's shots without heeding the kept list.
claim never uses mark_each_taken except [mark_all_taken]

// Listings are removed only by the command that tells of their shots.
claim never uses outline.remove except [removing.remove]
claim never uses outline.remove_listings except [removing.remove]

view Page() {
  var listener = shortcuts.Listener()

  <div on.keydown={if @listener.press(event, toolbar.commands) is some(id) { toolbar.run(id) }}>
    <Weaves/>
    <header id="top" class="top">
      <h1><img src="/icon.svg" alt="" width="30" height="30"/>"Which Sofa to Photograph"</h1>
      <tabs.Tabs
        id="screens"
        class="screens"
        aria-label="Screens"
        items={Screen.all}
        selected={navigation.screen}
        on.select={navigation.go_to(value)}
      >
        view label(screen) { {screen.label} }
      </tabs.Tabs>
      <Toolbar/>
    </header>
    <main>
      if store.is_unreadable {
        <p class="alert warning" role="alert">
          "The range that was saved in this browser couldn't be read, so this is the sample."
        </p>
      }
      <PhotoProgress/>
      <Reports/>
      <tabs.Panel id="screens">
        match navigation.screen {
          :outline => <OutlineScreen/>
          :listings => <ListingsScreen/>
          :shoot => <ShootScreen/>
          :cameras => <CamerasScreen/>
          :range => <RangeScreen/>
        }
      </tabs.Panel>
    </main>
    <PhotoChooser/>
    <dialog.ConfirmDialog/>
    <toasts.ToastList/>
    <tooltips.Tooltips delay={100ms}/>
  </div>
}
