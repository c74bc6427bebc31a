// Every listing in a table, to search, filter and sort.
import fields
import extra/data_table { DataTable, column }
import ../navigation
import ../rules/audit { Finding }
import ../sketch/sketch { Sketch }
import ../rules/variant { mismatches }
import ../store

data Row {
  id: Int,
  title: Text,
  size: Text,
  fabric: Text,
  legs: Text,
  verdict: Text,
  wrong: Text,
  visits: Int,
}

Row is fields.Fields

fn row_for(finding: Finding) -> Row {
  Row {
    id: finding.id,
    title: finding.sofa.title(),
    size: finding.sofa.size.name,
    fabric: finding.sofa.fabric.name,
    legs: finding.sofa.legs.name,
    verdict: finding.gallery.verdict.label,
    wrong: finding.wrong.map(it => it.label).join(", "),
    visits: finding.listing.visits,
  }
}

// This is outside the view, so that the search is still there after a look at one of its listings.
var query = data_table.Query {}

pub view ListingsScreen() {
  live columns = [
    column("title", "Listing"),
    column("sketches", "Shown and sold", sortable: false, searchable: false, has_data: false),
    column("verdict", "Verdict", filter: true),
    column("wrong", "Gets wrong", filter: true),
    column("size", "Size", filter: true, hidden: true),
    column("fabric", "Fabric", filter: true, hidden: true),
    column("legs", "Legs", filter: true, hidden: true),
    column("visits", "Visits", numeric: true),
  ]
  live rows = store.audit.findings.map(row_for)
  live table = data_table.table(
    @rows,
    row => "{row.id}",
    @columns,
    @query,
    default_sort: "-verdict,-visits",
    on.query: @query = value,
  )

  <div class="screen">
    <hgroup>
      <h2 class="headline">"Which listings mislead?"</h2>
      <p class="muted">
        "The sketches are of a listing's first wrong view. Open a listing to see them all, and to attach its shots."
      </p>
    </hgroup>
    <div class="sheet">
      <DataTable table={@table} label="Listings" empty="There are no listings yet.">
        view cell(row, field) {
          finding = store.audit.finding(row.id) else return
          match field {
            "title" => <button
              type="button"
              class="link title"
              on.click={navigation.open_row(row.id)}
            >
              {row.title}
            </button>
            "sketches" => <Thumbnails finding={finding}/>
            "verdict" => <span class="verdict" data-verdict={finding.gallery.verdict.name}>
              <span class="mark"></span>{row.verdict}
            </span>
            "visits" => "{row.visits.with_commas()}"
            else => "{@table.cell_text(row, field)}"
          }
        }
      </DataTable>
    </div>
  </div>
}

view Thumbnails(finding: Finding) {
  at = finding.gallery.telling_view()
  camera = store.catalog.cameras.get(at) else return

  <span class="thumbnails">
    if finding.gallery.showings[at].picture is some(picture) {
      wrong = mismatches(camera.reveals, picture.shot.variant, finding.listing.variant)
      <Sketch
        sofa={store.catalog.range.sofa(picture.shot.variant)}
        reveals={camera.reveals}
        wrong={wrong}
      />
    } else {
      <span class="gap"></span>
    }
    <Sketch sofa={finding.sofa} reveals={camera.reveals}/>
  </span>
}
