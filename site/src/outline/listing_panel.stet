// One listing: what it shows in each camera view, and where each picture comes from.
import icons { Icon }
import ../parts/removing
import ../parts/words
import ../rules/audit { Finding }
import ../store
import ./view_card { ViewCard }

pub view ListingPanel(finding: Finding) {
  <div class="listing">
    <header>
      <h2 class="headline">{finding.sofa.title()}</h2>
      <p class="diagnosis" data-verdict={finding.gallery.verdict.name}>
        <span class="mark"></span>{diagnosis(finding)}
      </p>
    </header>
    <Settings finding={finding}/>
    <div class="views">
      for at, camera in store.catalog.cameras {
        showing = finding.gallery.showings.get(at) else continue
        <ViewCard finding={finding} camera={camera} showing={showing}/>
      }
    </div>
  </div>
}

view Settings(finding: Finding) {
  <div class="settings">
    <label class="visits">
      "Visits"
      <input
        inputmode="numeric"
        value={finding.listing.visits}
        on.change={store.change_listing(finding.id, it => it.visits = value)}
      />
    </label>
    <label>
      <input
        type="checkbox"
        role="switch"
        checked={finding.listing.is_available}
        on.change={store.change_listing(finding.id, it => it.is_available = checked)}
      />
      "Can be brought to the studio"
    </label>
    <button
      type="button"
      class="ghost small end"
      on.click={removing.remove(finding.sofa.title(), :listing(finding.id))}
    >
      <Icon name={icons.trash_2}/>"Remove listing"
    </button>
  </div>
}

fn diagnosis(finding: Finding) -> Text {
  match finding.gallery.verdict {
    :accurate => "Every picture matches what it sells."
    :misleading => "Shoppers see the wrong {words.in_prose(finding.wrong.map(it => it.name))}."
    :missing => "It has nothing to show in some views."
  }
}
