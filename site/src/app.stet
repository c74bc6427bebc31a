import unicode
import widgets/dialog
import widgets/shortcuts
import widgets/tabs
import widgets/toasts
import widgets/tooltips
import ./listings/listings_screen { ListingsScreen }
import ./navigation { Screen }
import ./outline/outline_screen { OutlineScreen }
import ./parts/photo_chooser { PhotoChooser }
import ./parts/photos { PhotoProgress }
import ./parts/removing
import ./parts/reports { Reports }
import ./rules/catalog { Catalog }
import ./rules/listing { Listing }
import ./rules/listing_sheet { apply_sheet }
import ./rules/named { NamedShot }
import ./rules/outline
import ./rules/photo_library { is_free_for }
import ./rules/sample { sample_catalog }
import ./setup/cameras_screen { CamerasScreen }
import ./setup/range_screen { RangeScreen }
import ./shoot/shoot_screen { ShootScreen }
import ./sketch/sketch { Weaves }
import ./store
import ./toolbar { Toolbar }

// Reading a photo takes time, so its shot is checked in the very catalog that it's attached to.
claim before Catalog.record_shot(current, shot, _, file) {
  file is none
    or any NamedShot.is_still_in(chosen, checked) returned true {
      checked == current and chosen.shot() == shot
    }
}

// No command gives a shot another's file name. An import has a claim of its own.
claim before Catalog.record_shot(current, shot, name, _) {
  is_free_for(unicode.trim(name), shot, current)
}

claim never uses Listing.attach except [Catalog.record_shot, apply_sheet, sample_catalog]

// No command can mark a day's shots without heeding the kept list.
claim never uses Catalog.record_shots except [Catalog.mark_all_taken]

// Listings are removed only by the command that tells of their shots.
claim never uses outline.remove except [removing.remove]
claim never uses outline.remove_listings except [removing.remove]

view Page() {
  var listener = shortcuts.Listener()

  <div on.keydown={if @listener.press(event, toolbar.commands) is some(id) { toolbar.run(id) }}>
    <Weaves/>
    <header id="top" class="top">
      <h1><img src="/icon.svg" alt="" width="30" height="30"/>"Which Sofa to Photograph"</h1>
      <tabs.Tabs
        id="screens"
        class="screens"
        aria-label="Screens"
        items={Screen.all}
        selected={navigation.screen}
        on.select={navigation.go_to(value)}
      >
        view label(screen) { {screen.label} }
      </tabs.Tabs>
      <Toolbar/>
    </header>
    <main>
      if store.is_unreadable {
        <p class="alert warning" role="alert">
          "The range that was saved in this browser couldn't be read, so this is the sample."
        </p>
      }
      <PhotoProgress/>
      <Reports/>
      <tabs.Panel id="screens">
        match navigation.screen {
          :outline => <OutlineScreen/>
          :listings => <ListingsScreen/>
          :shoot => <ShootScreen/>
          :cameras => <CamerasScreen/>
          :range => <RangeScreen/>
        }
      </tabs.Panel>
    </main>
    <PhotoChooser/>
    <dialog.ConfirmDialog/>
    <toasts.ToastList/>
    <tooltips.Tooltips delay={100ms}/>
  </div>
}
