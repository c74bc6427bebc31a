// One listing: what it shows in each camera view, and where each picture comes from.
import icons { Icon }
import ../navigation
import ../parts/comparison { Comparison }
import ../parts/words
import ../rules/audit { Finding }
import ../rules/borrowing { Picture, Showing, distance }
import ../rules/camera { Camera }
import ../rules/listing { Attachment }
import ../rules/outline
import ../store

pub view ListingPanel(finding: Finding) {
  <div class="listing">
    <header>
      <h2 class="headline">{finding.sofa.title()}</h2>
      <p class="diagnosis" data-verdict={finding.gallery.verdict.name}>
        <span class="mark"></span>{diagnosis(finding)}
      </p>
    </header>
    <Settings finding={finding}/>
    <div class="views">
      for at, camera in store.catalog.cameras {
        showing = finding.gallery.showings.get(at) else continue
        <ViewCard finding={finding} camera={camera} showing={showing}/>
      }
    </div>
  </div>
}

view Settings(finding: Finding) {
  fn remove() {
    (id, title) = (finding.id, finding.sofa.title())
    store.change(it => outline.remove(edit it.nodes, id))
    store.announce("Removed {title}.")
  }

  <div class="settings">
    <label class="visits">
      "Visits"
      <input
        inputmode="numeric"
        value={finding.listing.visits}
        on.change={store.change_listing(finding.id, it => it.visits = value)}
      />
    </label>
    <label>
      <input
        type="checkbox"
        role="switch"
        checked={finding.listing.is_available}
        on.change={store.change_listing(finding.id, it => it.is_available = checked)}
      />
      "Can be brought to the studio"
    </label>
    <button type="button" class="ghost small end" on.click={remove()}>
      <Icon name={icons.trash_2}/>"Remove listing"
    </button>
  </div>
}

fn diagnosis(finding: Finding) -> Text {
  match finding.gallery.verdict {
    :accurate => "Every picture matches what it sells."
    :misleading => "Shoppers see the wrong {words.in_prose(finding.wrong.map(it => it.name))}."
    :missing => "It has nothing to show in some views."
  }
}

view ViewCard(finding: Finding, camera: Camera, showing: Showing) {
  <section class="sheet view" aria-label={camera.name} data-verdict={showing.verdict.name}>
    <header>
      <h3>{camera.name}</h3>
      <span class="pill">{showing.verdict.label}</span>
    </header>
    <Comparison finding={finding} camera={camera} picture={showing.picture}/>
    <footer>
      <p class="source">
        if showing.picture is some(picture) {
          <Source finding={finding} picture={picture}/>
        } else {
          "No sofa has been photographed in this view."
        }
      </p>
      <ShotButton finding={finding} camera={camera}/>
    </footer>
  </section>
}

view Source(finding: Finding, picture: Picture) {
  if picture.owner == finding.id {
    name = finding.listing.attachment(picture.shot.camera)?.name else ""
    if name.is_empty() { "Its own shot" } else { "Its own shot, {name}" }
  } else {
    "Borrowed from "
    <button type="button" class="link" on.click={navigation.open_row(picture.owner)}>
      {store.catalog.range.sofa(picture.shot.variant).title()}
    </button>
    ", {distance(finding.trail, picture.trail)} steps away"
  }
}

view ShotButton(finding: Finding, camera: Camera) {
  live has_own = finding.listing.attachment(camera.id) is not none
  live verb = if @has_own { "Detach" } else { "Attach" }

  fn toggle() {
    if @has_own {
      store.change_listing(finding.id, it => it.detach(camera.id))
    } else {
      store.change_listing(finding.id, it => it.attach(Attachment { camera: camera.id }))
    }
  }

  <button type="button" class="small" aria-label="{@verb} shot: {camera.name}" on.click={toggle()}>
    "{@verb} shot"
  </button>
}
