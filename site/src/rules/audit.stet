// What every listing in a catalog shows today, and the totals for each group.
import ./borrowing { Gallery, Picture, Trail, Verdict, gallery }
import ./camera { Camera, Shot }
import ./catalog { Catalog }
import ./listing { Listing, is_fully_pictured, their_shots_decide }
import ./outline { Node, leads_to }
import ./range { Sofa }
import ./variant { Feature, mismatches }

pub data Finding {
  key id: Int,
  listing: Listing,
  sofa: Sofa,
  trail: Trail,
  gallery: Gallery,
  // The features that any of its pictures gets wrong.
  wrong: List<Feature>,
}

pub data Count { listings: Int = 0, visits: Int = 0 }

pub fn Count.plus(self, other: Count) -> Count {
  Count { listings: @listings + other.listings, visits: @visits + other.visits }
}

// With no visits to go by, it goes by listings.
pub fn Count.percent_of(self, whole: Count) -> Int {
  if whole.visits > 0 { percent(@visits, whole.visits) } else { percent(@listings, whole.listings) }
}

// It's rounded to the nearest, except that 0 always means none and 100 always means all.
fn percent(part: Int, whole: Int) -> Int {
  if part == 0 { return 0 }
  if part == whole { return 100 }
  ((part * 200 + whole) / (whole * 2)).clamp(1, 99)
}

pub data Tally {
  accurate: Count = Count {},
  misleading: Count = Count {},
  missing: Count = Count {},
}

pub fn Tally.of(self, verdict: Verdict) -> edit Count {
  match verdict {
    :accurate => @accurate
    :misleading => @misleading
    :missing => @missing
  }
}

pub fn Tally.all(self) -> Count { @accurate.plus(@misleading).plus(@missing) }

pub fn Tally.worst(self) -> Verdict {
  if @misleading.listings > 0 { return :misleading }
  if @missing.listings > 0 { :missing } else { :accurate }
}

fn Tally.add(edit self, finding: Finding) {
  edit count = @of(finding.gallery.verdict)
  count.listings += 1
  count.visits += finding.listing.visits
}

pub spec fn is_count_of(count: Count, verdict: Verdict, findings: [Finding]) -> Bool {
  count.listings == findings.count(it => it.gallery.verdict == verdict)
    and count.visits
      == findings.sum(it => if it.gallery.verdict == verdict { Int(it.listing.visits) } else { 0 })
}

pub data Audit {
  // These are in the same order as the catalog's listings.
  findings: List<Finding>,
  whole: Tally,
  // The listings in or under each row of the outline. An empty group has no entry.
  by_row: Map<Int, Tally>,
}

// Everything that there is to borrow.
fn pictures_in(nodes: [Node], trails: Map<Int, Trail>) -> List<Picture> {
  // Each attached shot is here, at its own row, and nothing else is.
  claim every picture: Picture {
    result.has(picture) == any node in nodes {
      node.content is :listing(listing)
        and listing.has_shot(picture.shot)
        and picture.owner == node.id
        and picture.trail == trails.get(node.id)
    }
  }

  nodes.flat_map(node => {
    listing = node.listing() else return []
    listing.shots().map(shot => Picture { shot, owner: node.id, trail: trails[node.id] })
  })
}

pub fn Audit.new(catalog: Catalog) -> Audit {
  claim result.findings.map(it => it.listing) == catalog.listings()

  // Each listing borrows from its own place in the outline, and from all the catalog's pictures.
  claim every finding in result.findings {
    catalog.nodes.any(it => it.id == finding.id and it.content == :listing(finding.listing))
      and leads_to(finding.trail, finding.id, catalog.nodes)
      and finding.gallery == gallery(
        finding.listing.variant,
        finding.trail,
        catalog.cameras,
        pictures_in(catalog.nodes, outline.trails(catalog.nodes)),
      )
  }

  // So it's accurate just when each view has an accurate shot, wherever that's attached.
  claim every finding in result.findings {
    (finding.gallery.verdict == :accurate)
      == is_fully_pictured(finding.listing.variant, catalog.cameras, catalog.listings())
  }

  // The totals count each listing once, under its own verdict.
  claim every verdict: Verdict {
    is_count_of(result.whole.of(verdict), verdict, result.findings)
  }

  trails = outline.trails(catalog.nodes)
  pictures = pictures_in(catalog.nodes, trails)
  spec listings = catalog.listings()
  prove every shot: Shot {
    pictures.any(it => it.shot == shot) == listings.any(it => it.has_shot(shot))
  } by {
    prove every node in catalog.nodes {
      if node.content is :listing(listing) and listing.has_shot(shot) {
        pictures.has(Picture { shot, owner: node.id, trail: trails[node.id] })
      }
    }
  }

  var audit = Audit { findings: [], whole: Tally {}, by_row: Map() }
  for done, node in catalog.nodes {
    invariant audit.findings.map(it => it.listing)
      == catalog.nodes[..done].filter_map(it => it.listing())
    invariant every finding in audit.findings {
      (finding.gallery.verdict == :accurate)
        == is_fully_pictured(finding.listing.variant, catalog.cameras, listings)
    }

    invariant is_count_of(audit.whole.accurate, :accurate, audit.findings)
    invariant is_count_of(audit.whole.misleading, :misleading, audit.findings)
    invariant is_count_of(audit.whole.missing, :missing, audit.findings)

    :listing(listing) = node.content else continue
    shown = gallery(listing.variant, trails[node.id], catalog.cameras, pictures)
    proof their_shots_decide(
      listing.variant,
      catalog.cameras,
      pictures.map(it => it.shot),
      listings,
    )
    finding = Finding {
      id: node.id,
      listing,
      sofa: catalog.range.sofa(listing.variant),
      trail: trails[node.id],
      wrong: wrong_features(listing, catalog.cameras, shown),
      gallery: shown,
    }

    audit.whole.add(finding)
    for id in finding.trail { audit.by_row.get_or_insert(id, Tally {}).add(finding) }
    audit.findings.push(finding)
  }

  audit
}

fn wrong_features(listing: Listing, cameras: [Camera], shown: Gallery) -> List<Feature> {
  var wrong = List<Feature>()
  for at, camera in cameras {
    picture = shown.showings[at].picture else continue
    wrong.extend(mismatches(camera.reveals, picture.shot.variant, listing.variant))
  }

  Feature.all.filter(feature => wrong.has(feature))
}

pub fn Audit.finding(self, id: Int) -> Finding? { @findings.first_where(it => it.id == id) }

// The listings under a group, or all of them for none, with the most visited first.
pub fn Audit.under(self, group: Int?) -> List<Finding> {
  @findings
    .filter(it => group is none or it.trail.any(id => id == group))
    .sorted_by(it => -it.listing.visits)
}

pub fn Audit.showing_wrong(self, feature: Feature) -> Int {
  @findings.count(it => it.wrong.has(feature))
}
