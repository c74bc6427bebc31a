// The outline itself, with a mark of how each row is doing.
import icons { Icon }
import extra/tree_view
import extra/viewers/trees
import ../navigation
import ../parts/words
import ../rules/audit { Tally }
import ../rules/outline { Node }
import ../rules/variant { Feature }
import ../store

live trails = outline.trails(store.catalog.nodes)
live nodes = Map.of(store.catalog.nodes, node => (node.id, node))

// A listing's label leaves out whatever the groups above it have already said.
fn label_of(node: Node) -> Text {
  match node.content {
    :group(name) => name
    :listing(listing) => {
      sofa = store.catalog.range.sofa(listing.variant)
      said = @trails[node.id].filter_map(id => @nodes[id].group_name())
      unsaid = Feature.all.filter(feature => not said.has(sofa.name_of(feature)))
      if unsaid.is_empty() { sofa.title() } else { sofa.describe(unsaid) }
    }
  }
}

fn item_of(node: Node) -> trees.Item {
  trees.Item {
    id: "{node.id}",
    label: label_of(node),
    is_branch: node.content is :group(_),
    starts_open: node.parent is none,
  }
}

pub view TreePane() {
  live content = trees.from_records(
    store.catalog.nodes,
    node => item_of(node),
    node => node.parent.map(id => "{id}"),
  )
  live selected = navigation.selected.map(id => "{id}")
  live tree = tree_view.tree(
    @content,
    selected: @selected,
    selects_branches: true,
    on.select: navigation.select(value.to_int()),
  )

  <aside class="sheet pane">
    <button
      type="button"
      class="plain whole"
      aria-pressed={navigation.selected is none}
      on.click={navigation.select(none)}
    >
      <strong>{store.catalog.name}</strong>
      <small class="muted">{words.listings(store.audit.findings.size)}</small>
    </button>
    <tree_view.Rows tree={@tree} label="Variants" class="tree">
      view row(it) {
        <tree_view.TreeRow tree={@tree} row={it}><RowText row={it}/></tree_view.TreeRow>
      }
    </tree_view.Rows>
  </aside>
}

view RowText(row: tree_view.Row) {
  id = row.id.to_int() else return
  node = @nodes.get(id) else return
  tally = store.audit.by_row.get(id) else Tally {}

  <span class="line">
    match node.content {
      :group(_) => {
        <span class="name">{row.label}</span>
        if tally.all().listings > 0 { <Share percent={tally.accurate.percent_of(tally.all())}/> }
      }
      :listing(listing) => {
        verdict = tally.worst()
        <span class="verdict" data-verdict={verdict.name}>
          <span class="mark" role="img" aria-label={verdict.label}></span>
        </span>
        <span class="name">{row.label}</span>
        if not listing.attachments.is_empty() {
          <span class="own" role="img" aria-label="Has {words.shots(listing.attachments.size)}">
            <Icon name={icons.camera}/>
          </span>
        }
        <span class="figure">{listing.visits.with_commas()}</span>
      }
    }
  </span>
}

view Share(percent: Int) {
  <span class="bar"><span style.width="{percent}%"></span></span>
  <span class="figure">"{percent}%"<span class="sr-only">" accurate"</span></span>
}
