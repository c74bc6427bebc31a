import test_tabs { BrowserTab, becomes_true, css, open_tab, role, wait }
import ../rules/audit { Audit }
import ../rules/catalog { Catalog }
import ../rules/sample { sample_catalog }
import ../rules/variant { Feature }
import ../shop {
  comes_to_say, enter, exported, give_photo, headline, import_sheet, kept_catalog, mark_all, news,
  open_listing, open_shoot, open_shop, opening_totals, pick, save_elsewhere, saved_catalog,
  small_catalog, steps, totals,
}

with test_tabs

const shots_heading = "Size,Fabric,Legs,Shot for Front,Shot for Side"

fn proposal(tab: BrowserTab) -> Text {
  tab.click(role(:tab, "Shoot day"))
  headline(tab)
}

test "imported shots repair listings, leave the visits, and are one step to undo" {
  tab = open_shop()
  import_sheet(tab, [shots_heading, "Small,Rust,Oak,d.jpg,e.jpg", "Large,Moss,Steel,,(no file)"])
  expect news(tab).contains("with 0 new. Attached 3 shots, and replaced 0.")
  expect saved_catalog(tab).listings().map(it => it.visits)
    == small_catalog().listings().map(it => it.visits)
  expect totals(tab)[0] == "Accurate 5 listings · 840 visits"
  expect proposal(tab) == "2 shots would repair 3 listings with 160 visits."
  tab.click("Undo last change")
  expect totals(tab) == opening_totals and tab.is_disabled("Undo last change")
}

test "an import rules sofas out, and names a new fabric until that's dismissed" {
  tab = open_shop()
  import_sheet(tab, [
    "Size,Fabric,Legs,Can be brought",
    "Small,Rust,Oak,no",
    "Large,Rust,Oak,NO",
    "Small,Moss,Oak,",
    "Small,Teal,Oak,Yes",
  ])
  expect news(tab).starts_with(
    "Imported 4 listings, with 1 new. Attached 0 shots, and replaced 0. Ruled out 2 sofas, and allowed 0."
  )
  expect proposal(tab) == "3 shots would repair 3 listings with 150 visits."
  open_listing(tab, "Small · Teal · Oak")
  expect tab.value("Visits") == "0"
  rows = exported(tab, "Export listings").lines()
  expect rows[1].starts_with("Small,Moss,Oak,") and rows[1].ends_with(",Yes,a.jpg,b.jpg")
  expect rows.any(it => it.starts_with("Small,Rust,Oak,") and it.ends_with(",No,,"))
  wait(1m)
  expect tab.texts(css(".report li")) == ["Fabric: Teal"]
  tab.click("Dismiss this report")
  expect tab.count(css(".report")) == 0
}

test "only the sofas and shots that an import changes are counted" {
  tab = open_shop()
  heading = "Size,Fabric,Legs,Can be brought,Shot for Front"
  import_sheet(tab, [heading, "Small,Rust,Oak,No,(no file)", "Large,Rust,Oak,No,"])
  import_sheet(tab, [
    heading,
    "Small,Rust,Oak,Yes,d.jpg",
    "Large,Rust,Oak,No,",
    "Small,Moss,Oak,Yes,a.jpg",
    "Huge,Moss,Brass,No,e.jpg",
    "Tiny,moss,Brass,No,f.jpg",
    "Tiny,Moss,Oak,No,g.jpg",
  ])
  expect news(tab).starts_with(
    "Imported 6 listings, with 3 new. Attached 3 shots, and replaced 1. Ruled out 3 sofas, and allowed 1."
  )
  expect tab.texts(css(".report li")) == ["Size: Huge, Tiny", "Legs: Brass"]
}

fn shows_photo(tab: BrowserTab) -> Bool {
  becomes_true(2s, () => tab.count(css(".view[aria-label=Front] img[alt='d.jpg']")) == 1)
}

test "a shot keeps its preview until an import gives it another name" {
  set_time_limit(120s)
  tab = open_shop()
  give_photo(tab, "Small · Rust · Oak", "Front", "d.jpg")
  expect comes_to_say(tab, "Its own shot, d.jpg")
  for cell in ["d.jpg", "", "(no file)"] {
    import_sheet(tab, [shots_heading, "Small,Rust,Oak,{cell},"])
    expect tab.is_visible("Its own shot, d.jpg") and shows_photo(tab)
  }

  import_sheet(tab, [shots_heading, "Small,Rust,Oak,f.jpg,"])
  expect news(tab).contains("Attached 0 shots, and replaced 1.")
  expect tab.is_visible("Its own shot, f.jpg") and tab.count(css(".view img")) == 0
  expect tab.is_visible(css(".view[aria-label=Front] .shown svg"))
  tab.click("Undo last change")
  expect tab.is_visible("Its own shot, d.jpg") and shows_photo(tab)
}

test "a bad row or column is named, and refuses the rows before it too" {
  tab = open_shop()
  (heading, good, bad, problem) = each(
    ("", "", "", "The first row needs the columns Size, Fabric and Legs, and at least one of"),
    (",Can be brought", ",No", ",Maybe", "Row 3 needs Yes, No or nothing under Can be brought."),
    (",Visits,Shot for Back", ",1,", ",2,", "The column Shot for Back isn't for a view"),
    (
      ",Shot for Front,Shot for Front",
      ",d.jpg,",
      ",,",
      "The column Shot for Front is given twice.",
    ),
  )
  import_sheet(tab, ["Size,Fabric,Legs{heading}", "Small,Teal,Oak{good}", "Small,Rust,Oak{bad}"])
  expect_refusal(tab, problem)
}

fn expect_refusal(tab: BrowserTab, problem: Str) {
  expect tab.has_text(css("dialog .alert"), problem)
  tab.click("Cancel")
  expect saved_catalog(tab) == small_catalog() and tab.is_disabled("Undo last change")
  expect tab.count(css(".report")) == 0
}

test "one file can't be given to two shots" {
  tab = open_shop()
  (row, problem) = each(
    (
      "Small,Moss,Steel,a.jpg,",
      "Row 3 gives a.jpg to the Front of Small · Moss · Steel, but the Front of Small · Moss · Oak would have it too.",
    ),
    (
      "Small,Rust,Steel,d.jpg,",
      "Row 3 gives d.jpg to the Front of Small · Rust · Steel, but the Front of Small · Rust · Oak would have it too.",
    ),
  )
  import_sheet(tab, [shots_heading, "Small,Rust,Oak,d.jpg,", row])
  expect_refusal(tab, problem)
}

test "two shots can swap their files" {
  tab = open_shop()
  import_sheet(tab, [shots_heading, "Small,Moss,Oak,b.jpg,a.jpg"])
  expect news(tab).contains("Attached 0 shots, and replaced 2.")
  open_listing(tab, "Small · Moss · Oak")
  expect tab.texts(css(".source")) == ["Its own shot, b.jpg", "Its own shot, a.jpg"]
}

test "an import is checked against what another tab has just saved" {
  tab = open_shop()
  var latest = small_catalog()
  latest.rename_camera(latest.cameras[0].id, "Back")
  save_elsewhere(tab, latest, is_heard: false)
  import_sheet(tab, [shots_heading, "Small,Rust,Oak,d.jpg,"])
  expect tab.has_text(css("dialog .alert"), "The column Shot for Front isn't for a view")
  expect saved_catalog(tab) == latest
}

test "an import can take a kept list's shots, but can't rule out its sofas" {
  tab = open_shoot(small_catalog())
  given = steps(tab)
  tab.click("Keep this list")
  heading = "{shots_heading},Can be brought"
  import_sheet(tab, [
    heading,
    "Large,Rust,Oak,g.jpg,,",
    "Large,Teal,Oak,,,",
    "Large,Moss,Steel,,,No",
  ])
  expect news(tab).contains("Discard it first") and saved_catalog(tab) == kept_catalog()
  expect tab.count(css(".report")) == 0

  import_sheet(tab, [heading, "Small,Rust,Oak,d.jpg,e.jpg,", "Large,Rust,Steel,,,No"])
  expect steps(tab) == given
  expect tab.texts(css(".credit")) == ["Taken", "Taken", "Repairs 2 listings · 120 visits"]
  expect headline(tab) == "1 shot would repair 2 listings with 120 visits."

  mark_all(tab)
  import_sheet(tab, [shots_heading, "Large,Moss,Steel,,h.jpg"])
  expect exported(tab, "Export pictures")
    .lines()
    .has("Small,Moss,Steel,Side,h.jpg,Large · Moss · Steel,Accurate")
}

test "a kept list whose shots have all been imported is finished, and they keep their names" {
  tab = open_shoot(small_catalog())
  tab.click("Keep this list")
  import_sheet(tab, [shots_heading, "Small,Rust,Oak,d.jpg,e.jpg", "Large,Moss,Steel,,f.jpg"])
  tab.click("Mark all as taken")
  expect tab.is_visible("Mark this list as taken?")
  tab.click("Mark as taken")
  expect tab.is_visible("Finished the list.")
  expect headline(tab) == "2 shots would repair 3 listings with 160 visits."
  open_listing(tab, "Small · Rust · Oak")
  expect tab.texts(css(".source")) == ["Its own shot, d.jpg", "Its own shot, e.jpg"]
  open_listing(tab, "Large · Moss · Steel")
  expect tab.texts(css(".source"))[1] == "Its own shot, f.jpg"
}

fn verdicts(catalog: Catalog) -> List<Text> {
  Audit(catalog).findings.map(it => "{it.sofa.title()}: {it.gallery.verdict.label}").sorted()
}

// Gives an empty range, which has one view that reveals everything, the sample's four.
fn add_sample_views(tab: BrowserTab) {
  tab.click(role(:tab, "Camera views"))
  for at, camera in sample_catalog().cameras {
    if at > 0 { tab.click("Add a view") }
    enter(tab, "Name of {if at == 0 { "Front" } else { "View {at + 1}" }}", camera.name)
    for feature in Feature.all {
      if not camera.reveals.has(feature) { tab.click("{camera.name} reveals {feature.name}") }
    }
  }
}

test "the sample's export changes nothing there, and rebuilds it in an empty range" {
  set_time_limit(120s)
  tab = open_tab("/")
  sheet = exported(tab, "Export listings")
  import_sheet(tab, [sheet])
  expect news(tab)
    .starts_with("Imported 360 listings, with 0 new. Attached 0 shots, and replaced 0.")
  expect tab.is_disabled("Undo last change") and tab.stored(:local, "catalog") is none

  pick(tab, "Start an empty range")
  tab.click(role(:button, "Replace"))
  add_sample_views(tab)
  import_sheet(tab, [sheet])
  listings = saved_catalog(tab).listings()
  expect listings.size == 360 and listings.sum(it => it.attachments.size) == 142
  expect listings.count(it => not it.is_available) == 9
  expect verdicts(saved_catalog(tab)) == verdicts(sample_catalog())
}
