import test_tabs { BrowserTab, css, role }
import ../shop { enter, headline, open_listing, open_shop, opening_totals, totals }

with test_tabs

fn open_cameras() -> BrowserTab {
  tab = open_shop()
  tab.click(role(:tab, "Camera views"))
  tab
}

test "each view says how many shots it's short of" {
  expect open_cameras().texts(css(".coverage")) == [
    "2 more shots would cover the 4 listings without an accurate one.",
    "3 more shots would cover the 6 listings without an accurate one.",
  ]
}

test "hiding a feature makes more borrowed pictures accurate, and revealing one makes fewer" {
  tab = open_cameras()
  tab.click("Side reveals legs")
  expect totals(tab)[0] == "Accurate 4 listings · 720 visits"
  tab.click(role(:tab, "Camera views"))
  tab.click("Side reveals size")
  expect totals(tab)[0] == "Accurate 2 listings · 450 visits"
}

test "a view's sketch shows only what it reveals" {
  tab = open_cameras()
  cloth = css("[aria-label=Side] .cloth")
  moss = tab.attribute(cloth, "style")
  tab.click("Side reveals fabric")
  expect tab.attribute(cloth, "style") != moss and tab.attribute(cloth, "data-weave") == "none"
  expect tab.count(css("[aria-label=Side] .leg")) == 1
  tab.click("Side reveals legs")
  expect tab.count(css("[aria-label=Side] .leg")) == 0
}

test "views that share a lighting need no change between them" {
  tab = open_cameras()
  tab.type("Lighting for Side", "Daylight")
  enter(tab, "Minutes a shot for Side", "6")
  tab.click(role(:tab, "Shoot day"))
  expect tab.texts(css(".timeline li"))[2..] == ["1 lighting change, 5 min", "3 shots, 22 min"]
}

test "a new view has no pictures yet" {
  tab = open_cameras()
  tab.click("Add a view")
  expect totals(tab) == ["Misleading 6 listings · 400 visits", "No picture 2 listings · 600 visits"]
}

test "a name that's taken is refused, and so is removing the last view" {
  tab = open_cameras()
  enter(tab, "Name of Side", "Front")
  expect tab.is_visible("That name is already in use.") and tab.value("Name of Side") == "Side"
  tab.click("Remove Front")
  tab.click("Remove Side")
  expect tab.is_visible("Listings need at least one camera view.")
  expect tab.count(css(".camera")) == 1
}

test "a removed view takes its shots with it, and one Undo brings them back" {
  tab = open_cameras()
  tab.click("Remove Side")
  expect tab.is_visible("Removed Side and its shots.")
  expect totals(tab)[0] == "Accurate 4 listings · 720 visits"
  tab.click(role(:tab, "Shoot day"))
  expect headline(tab) == "2 shots would repair 4 listings with 280 visits."
  expect tab.texts(css(".timeline strong")) == ["65 of 75 min"]
  tab.click("Undo last change")
  expect totals(tab) == opening_totals
  open_listing(tab, "Small · Moss · Oak")
  expect tab.texts(css(".view[aria-label=Side] .source")) == ["Its own shot, b.jpg"]
}
