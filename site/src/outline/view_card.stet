// What a listing shows in one camera view, and the buttons that give it a shot of its own.
import icons { Icon }
import uploads
import ../navigation
import ../parts/clicks { is_first_click }
import ../parts/comparison { Comparison }
import ../parts/photo_chooser { choose_photo }
import ../parts/photos
import ../rules/audit { Finding }
import ../rules/borrowing { Picture, Showing, distance }
import ../rules/camera { Camera }
import ../rules/marking { mark_taken }
import ../rules/named { NamedShot, NamedSofa }
import ../store

pub view ViewCard(finding: Finding, camera: Camera, showing: Showing) {
  live named = NamedShot(NamedSofa(finding.listing.variant, finding.sofa), camera)
  live has_own = finding.listing.attachment(camera.id) is not none
  live command = if @has_own { "Detach shot" } else { "Mark as taken" }

  fn attach(files: [File]) {
    if files.first() is some(file) { photos.attach_photo(@named, file) }
  }

  fn toggle() {
    own = @named.shot()
    if @has_own {
      store.change_listing(finding.id, it => it.detach(own.camera))
    } else {
      store.change(it => mark_taken(edit it, own))
    }
  }

  <uploads.DropZone
    class="sheet view"
    role="group"
    aria-label={camera.name}
    data-verdict={showing.verdict.name}
    on.files={attach(value)}
  >
    <header>
      <h3>{camera.name}</h3>
      <span class="pill">{showing.verdict.label}</span>
    </header>
    <Comparison finding={finding} camera={camera} picture={showing.picture}/>
    <p class="source">
      if showing.picture is some(picture) {
        <Source finding={finding} picture={picture}/>
      } else {
        "No sofa has been photographed in this view."
      }
    </p>
    <footer>
      <button
        type="button"
        class="small"
        aria-label="Attach a photo: {camera.name}"
        on.click={if is_first_click(event) { choose_photo(@named) }}
      >
        <Icon name={icons.image_plus}/>"Attach a photo"
      </button>
      <button
        type="button"
        class="ghost small"
        aria-label="{@command}: {camera.name}"
        on.click={if is_first_click(event) { toggle() }}
      >
        {@command}
      </button>
    </footer>
  </uploads.DropZone>
}

view Source(finding: Finding, picture: Picture) {
  if picture.owner == finding.id {
    name = finding.listing.attachment(picture.shot.camera)?.name else ""
    if name.is_empty() { "Its own shot" } else { "Its own shot, {name}" }
  } else {
    "Borrowed from "
    <button type="button" class="link" on.click={navigation.open_row(picture.owner)}>
      {store.catalog.range.sofa(picture.shot.variant).title()}
    </button>
    ", {distance(finding.trail, picture.trail)} steps away"
  }
}
