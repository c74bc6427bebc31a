// How the listings under one group are doing, or those of the whole range.
import icons { Icon }
import ../navigation
import ../parts/comparison { FirstFault }
import ../parts/coverage_map { CoverageMap }
import ../parts/words
import ../rules/audit { Finding, Tally }
import ../rules/borrowing { Verdict }
import ./contact_sheet { ContactSheet }

// A group with more listings than this is mapped, and a smaller one has them all sketched.
const most_sketched = 36

pub view Overview(findings: [Finding], tally: Tally, is_group: Bool = false) {
  live is_mapped = not is_group or findings.size > most_sketched
  live worst = findings.filter(it => it.gallery.verdict != :accurate).first_items(3).list()

  <div class="overview">
    <div class="caption">
      <Headline
        tally={tally}
        photographed={findings.count(it => not it.listing.attachments.is_empty())}
      />
      if not @worst.is_empty() {
        <button type="button" class="primary" on.click={navigation.go_to(:shoot)}>
          "Plan a shoot"<Icon name={icons.arrow_right}/>
        </button>
      }
    </div>
    if not @worst.is_empty() {
      <section>
        <h3>"The most visited mistakes"</h3>
        <ol class="worst">
          for finding in @worst {
            <li class="sheet">
              <header>
                <button type="button" class="link" on.click={navigation.open_row(finding.id)}>
                  {finding.sofa.title()}
                </button>
                <small class="muted">{words.visits(finding.listing.visits)}</small>
              </header>
              <FirstFault finding={finding}/>
            </li>
          }
        </ol>
      </section>
    }
    <section class="sheet">
      <header class="caption">
        <h3>"Every listing"</h3>
        <small class="muted">
          if @is_mapped { "A larger mark has more visits. " }
          "Choose one to see its pictures."
        </small>
      </header>
      if @is_mapped {
        <CoverageMap findings={findings}/>
      } else {
        <ContactSheet findings={findings}/>
      }
    </section>
  </div>
}

view Headline(tally: Tally, photographed: Int) {
  live all = tally.all()
  live astray = 100 - tally.accurate.percent_of(@all)

  <header class="summary">
    <h2 class="headline">
      if tally.accurate == @all {
        <em data-verdict="accurate">"Every listing"</em>
        " shows the sofa that it sells."
      } else {
        <em data-verdict="misleading">
          "{@astray}% of {if @all.visits > 0 { "visits" } else { "listings" }}"
        </em>
        if tally.missing.listings == 0 {
          " see a picture of the wrong sofa."
        } else {
          " get a wrong or missing picture."
        }
      }
    </h2>
    <p class="lead muted">
      "{photographed.with_commas()} of {words.listings(@all.listings)} {if photographed == 1 { "has" } else { "have" }} been photographed."
      " A view with no shot of its own borrows one from a relative in the outline."
    </p>
    <ul class="legend">
      for verdict in Verdict.all key verdict {
        if tally.of(verdict).listings == 0 { continue }
        <li data-verdict={verdict.name}>
          <span class="mark"></span>
          <strong>{verdict.label}</strong>
          " {words.tally(tally.of(verdict))}"
        </li>
      }
    </ul>
  </header>
}
