// The outline itself, with a mark of how each row is doing.
import icons { Icon }
import extra/tree_view
import extra/tree_view/movable
import extra/viewers/trees
import ../navigation
import ../parts/words
import ../rules/audit { Tally }
import ../rules/outline { Node }
import ../rules/variant { Feature }
import ../store
import ./add_dialog { AddDialog }
import ./nest_dialog { NestDialog }

live trails = outline.trails(store.catalog.nodes)
live nodes = Map.of(store.catalog.nodes, node => (node.id, node))

// A listing's label leaves out whatever the groups above it have already said.
fn label_of(node: Node) -> Text {
  match node.content {
    :group(name) => name
    :listing(listing) => {
      sofa = store.catalog.range.sofa(listing.variant)
      said = @trails[node.id].filter_map(id => @nodes[id].group_name())
      unsaid = Feature.all.filter(feature => not said.has(sofa.name_of(feature)))
      if unsaid.is_empty() { sofa.title() } else { sofa.describe(unsaid) }
    }
  }
}

fn item_of(node: Node) -> trees.Item {
  trees.Item {
    id: "{node.id}",
    label: label_of(node),
    is_branch: node.content is :group(_),
    starts_open: node.parent is none,
  }
}

fn move_row(move: movable.Move) {
  id = move.id.to_int() else return
  (into, before) = (move.parent?.to_int(), move.before?.to_int())
  store.change(it => outline.move(edit it.nodes, id, into, before))
}

// The new group goes in the open group, or beside the open listing.
fn add_group() {
  open = copy store.catalog.nodes.first_where(node => node.id == navigation.selected)
  parent = if open?.group_name() is none { open?.parent } else { open?.id }
  var added: Int? = none
  store.change(it => added = it.add_group("New group", parent))
  navigation.open_row(added)
  Window.focus("group-name")
}

pub view TreePane() {
  var is_nesting = false
  var is_adding = false
  live content = trees.from_records(
    store.catalog.nodes,
    node => item_of(node),
    node => node.parent.map(id => "{id}"),
  )
  live selected = navigation.selected.map(id => "{id}")
  live tree = tree_view.tree(
    @content,
    selected: @selected,
    selects_branches: true,
    on.select: navigation.select(value.to_int()),
  )

  <aside class="sheet pane">
    <button
      type="button"
      class="plain whole"
      aria-pressed={navigation.selected is none}
      on.click={navigation.select(none)}
    >
      <strong>{store.catalog.name}</strong>
      <small class="muted">{words.listings(store.audit.findings.size)}</small>
    </button>
    <div class="commands">
      <button type="button" class="small" on.click={@is_nesting = true}>
        <Icon name={icons.list_tree}/>"Nest by…"
      </button>
      <button type="button" class="small" on.click={add_group()}>
        <Icon name={icons.folder_plus}/>"Group"
      </button>
      <button type="button" class="small" on.click={@is_adding = true}>
        <Icon name={icons.plus}/>"Variants"
      </button>
    </div>
    <movable.Movable
      tree={@tree}
      label="Variants"
      class="tree"
      text={RowText}
      on.move={move_row(value)}
    />
    <small class="hint muted">
      "A listing borrows from its nearest relatives. To change who they are, drag a row, or press Alt, Shift and an arrow."
    </small>
    if @is_nesting { <NestDialog on.close={@is_nesting = false}/> }
    if @is_adding { <AddDialog on.close={@is_adding = false}/> }
  </aside>
}

view RowText(row: tree_view.Row) {
  id = row.id.to_int() else return
  node = @nodes.get(id) else return
  tally = store.audit.by_row.get(id) else Tally {}

  <span class="line">
    match node.content {
      :group(_) => {
        <span class="name">{row.label}</span>
        if tally.all().listings > 0 { <Share percent={tally.accurate.percent_of(tally.all())}/> }
      }
      :listing(listing) => {
        verdict = tally.worst()
        <span class="verdict" data-verdict={verdict.name}>
          <span class="mark" role="img" aria-label={verdict.label}></span>
        </span>
        <span class="name">{row.label}</span>
        if not listing.attachments.is_empty() {
          <span class="own" role="img" aria-label="Has {words.shots(listing.attachments.size)}">
            <Icon name={icons.camera}/>
          </span>
        }
        <span class="figure">{listing.visits.with_commas()}</span>
      }
    }
  </span>
}

view Share(percent: Int) {
  <span class="bar"><span style.width="{percent}%"></span></span>
  <span class="figure">"{percent}%"<span class="sr-only">" accurate"</span></span>
}
