import test_tabs { css, role }
import ../rules/catalog { empty_catalog }
import ../shop { enter, open_shop, open_with, small_catalog, totals }

with test_tabs

test "a range can be built from nothing, and planned for" {
  tab = open_with(empty_catalog())
  tab.click("Set up the range")
  for name in ["Small", "Large"] { enter(tab, "New size", name) }
  enter(tab, "New fabric", "Moss")
  enter(tab, "New leg style", "Oak")
  expect tab.is_visible("2 combinations of these options have no listing.")
  tab.click("Add variants…")
  tab.click("Add 2 listings")
  expect totals(tab) == ["No picture 2 listings · 0 visits"]
  tab.click("Plan a shoot")
  expect tab.texts(css(".meters strong")) == ["0% → 100%", "90 of 480 min"]
}

test "picked variants go in the open group" {
  var catalog = small_catalog()
  _ = catalog.add_option(:fabric, "Teal")
  tab = open_with(catalog)
  tab.click("Group")
  tab.click("Add variants here")
  expect tab.texts(css(".count")) == ["12 combinations, with 4 not listed yet."]
  tab.type(css("#pick-size"), "lar")
  tab.click(role(:option, "Large"))
  tab.click("Add 2 listings")
  expect tab.texts(css(".worst header button")) == ["Large · Teal · Oak", "Large · Teal · Steel"]
}

test "nothing can be listed twice" {
  tab = open_shop()
  tab.click(css("button", text: "Variants"))
  expect tab.is_disabled("Add 0 listings") and tab.has_text(css(".count"), "all listed already")
}
