// Every listing at a glance: a column for each fabric, and a row for each size and style of legs.
import ../navigation
import ../rules/audit { Finding }
import ../rules/range { Range }
import ../store
import ./words

data Row { size: Int, legs: Int, size_name: Text, legs_name: Text }

fn rows_for(findings: [Finding], range: Range) -> List<Row> {
  used = Set.of(findings.map(it => (it.sofa.size.id, it.sofa.legs.id)))
  range.sizes.flat_map(
    size => range.legs
      .filter(legs => used.has((size.id, legs.id)))
      .map(legs => Row { size: size.id, legs: legs.id, size_name: size.name, legs_name: legs.name })
  )
}

// A mark's area grows with its visits, from a least size that can still be seen.
fn mark_percent(visits: Int, most: Int) -> Int {
  28 + (56.0 * (F64(visits) / F64(max(most, 1))).sqrt()).to_int_clamped(0, 56)
}

// `repaired` has the ids of any listings to mark as repaired by a shoot.
pub view CoverageMap(findings: [Finding], repaired: Set<Int> = Set()) {
  live rows = rows_for(findings, store.catalog.range)
  live used = Set.of(findings.map(it => it.sofa.fabric.id))
  live fabrics = store.catalog.range.fabrics.filter(it => @used.has(it.id))
  live most = findings.map(it => it.listing.visits).max() else 0

  <div class="scroller">
    <div class="map" role="group" aria-label="Map of listings" style.--columns={@fabrics.size}>
      for column, fabric in @fabrics {
        <div class="fabric" style.grid-column={column + 3}>
          <span class="name">{fabric.name}</span>
          <span
            class="swatch"
            style.background-color="rgb({fabric.color.red} {fabric.color.green} {fabric.color.blue})"
          ></span>
        </div>
      }
      for at, row in @rows key (row.size, row.legs) {
        if at == 0 or @rows[at - 1].size != row.size {
          <div class="rule" style.grid-row={at + 2}></div>
          <div class="size" style.grid-row={at + 2}>{row.size_name}</div>
        }
        <div class="legs" style.grid-row={at + 2}>{row.legs_name}</div>
      }
      for finding in findings {
        variant = finding.listing.variant
        row = @rows.find_where(it => it.size == variant.size and it.legs == variant.legs)
          else continue
        column = @fabrics.find_where(it => it.id == variant.fabric) else continue
        <Cell
          finding={finding}
          is_repaired={repaired.has(finding.id)}
          most={@most}
          style.grid-row={row + 2}
          style.grid-column={column + 3}
        />
      }
    </div>
  </div>
}

// The outline reaches the same listings by the keys, so these aren't stops for Tab.
view Cell(finding: Finding, is_repaired: Bool, most: Int, ...button) {
  state = if is_repaired { "Repaired" } else { finding.gallery.verdict.label }
  label = "{finding.sofa.title()}: {state}, {words.visits(finding.listing.visits)}"
  <button
    ...
    type="button"
    class="plain cell"
    tabindex="-1"
    aria-label={label}
    data-tip={label}
    data-verdict={if is_repaired { "repaired" } else { finding.gallery.verdict.name }}
    on.click={navigation.open_row(finding.id)}
  >
    <span class="mark" style.width="{mark_percent(finding.listing.visits, most)}%"></span>
  </button>
}
