import test_tabs { BrowserTab, css, role }
import ../shop { enter, open_listing, open_shop, totals }

with test_tabs

fn open_range() -> BrowserTab {
  tab = open_shop()
  tab.click(role(:tab, "Range"))
  tab
}

test "a new option is added once, and what's refused stays to be corrected" {
  tab = open_range()
  enter(tab, "New fabric", "Teal")
  expect tab.value("New fabric") == "" and tab.value("Name of Teal") == "Teal"
  enter(tab, "New fabric", "teal ")
  expect tab.is_visible("That name is already in use.") and tab.value("New fabric") == "teal "
}

test "an option's name and look reach its listings' sketches" {
  tab = open_range()
  tab.type("Weave of Rust", "Cord")
  tab.type("Color of Rust", "#102030")
  tab.type("Shape of Oak", "Bun")
  tab.type("Seats of Large", "5 seats")
  enter(tab, "Name of Rust", "Ink")
  open_listing(tab, "Large · Ink · Oak")
  cloth = css(".view:first-child .sold .cloth")
  expect tab.attribute(cloth, "data-weave") == "cord"
  expect (tab.attribute(cloth, "style") else "").contains("16, 32, 48")
  expect tab.count(css(".view:first-child .sold .pad.lit")) == 5
  expect tab.count(css(".sold .leg[data-shape=bun]")) == 2
}

test "removing an option removes its listings" {
  tab = open_range()
  tab.click("Remove Steel")
  expect tab.is_visible("Removed Steel and its 4 listings.")
  expect totals(tab) == ["Accurate 2 listings · 600 visits", "Misleading 2 listings · 230 visits"]
}
