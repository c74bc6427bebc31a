// The outline, beside whichever of its rows is open.
import ../navigation
import ../rules/outline
import ../store
import ./group_panel { GroupPanel }
import ./listing_panel { ListingPanel }
import ./overview { Overview }
import ./tree_pane { TreePane }

pub view OutlineScreen() {
  <div class="sides">
    <div class="outline"><TreePane/></div>
    <div class="detail">
      if navigation.selected is some(id) {
        <Crumbs id={id}/>
        if store.audit.finding(id) is some(finding) {
          <ListingPanel key={id} finding={finding}/>
        } else {
          <GroupPanel key={id} id={id}/>
        }
      } else if store.audit.findings.is_empty() {
        <Welcome/>
      } else {
        <Overview findings={store.audit.under(none)} tally={store.audit.whole}/>
      }
    </div>
  </div>
}

view Crumbs(id: Int) {
  live trail = outline.trails(store.catalog.nodes).get(id) else []

  <nav class="crumbs" aria-label="Groups above">
    <button type="button" class="link" on.click={navigation.select(none)}>"All listings"</button>
    for group in @trail {
      name = store.catalog.node(group)?.group_name() else continue
      <span aria-hidden="true">"›"</span>
      <button type="button" class="link" on.click={navigation.select(group)}>{name}</button>
    }
  </nav>
}

view Welcome() {
  <div class="sheet welcome">
    <h2 class="headline">"There are no listings yet."</h2>
    <p class="muted">
      "Say which sizes, fabrics and legs the sofa is sold in, and then list their combinations. Or import a spreadsheet from the File menu."
    </p>
    <button type="button" class="primary" on.click={navigation.go_to(:range)}>
      "Set up the range"
    </button>
  </div>
}
