// A few listings side by side, each drawn as the sofa that it sells.
import ../navigation
import ../parts/words
import ../rules/audit { Finding }
import ../rules/variant { Reveals }
import ../sketch/sketch { Sketch }

pub view ContactSheet(findings: [Finding]) {
  <div class="contacts">
    for finding in findings {
      verdict = finding.gallery.verdict
      <button type="button" class="plain contact" on.click={navigation.open_row(finding.id)}>
        <Sketch sofa={finding.sofa} reveals={Reveals { size: true, fabric: true, legs: true }}/>
        <span class="title">{finding.sofa.title()}</span>
        <small class="muted" data-verdict={verdict.name}>
          <span class="mark"></span>" {verdict.label} · {words.visits(finding.listing.visits)}"
        </small>
      </button>
    }
  </div>
}
