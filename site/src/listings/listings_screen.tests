import test_tabs { BrowserTab, css, role }
import ../shop { open_shop }

with test_tabs

fn cells(tab: BrowserTab, column: Int) -> List<Text> {
  tab.texts(css("tbody tr > :nth-child({column})"))
}

test "the table has every listing, with the most visited mistakes first" {
  tab = open_shop()
  tab.click(role(:tab, "Listings"))
  expect cells(tab, 5) == ["120", "110", "70", "50", "30", "20", "400", "200"]
  expect cells(tab, 4)
    == ["Fabric", "Fabric", "Legs", "Legs", "Fabric, Legs", "Fabric, Legs", "", ""]
  expect cells(tab, 3)[5..7] == ["Misleading", "Accurate"]
  expect tab.attribute(css("tbody tr:nth-child(3) .mistake"), "data-feature") == "legs"
}

test "a search narrows the table, and a row opens its listing" {
  tab = open_shop()
  tab.click(role(:tab, "Listings"))
  tab.type(css("input[type=search]"), "large steel")
  expect test_tabs.becomes_true(
    2s,
    () => cells(tab, 1) == ["Large · Moss · Steel", "Large · Rust · Steel"],
  )
  tab.click("Large · Moss · Steel")
  expect tab.texts(css(".diagnosis")) == ["Shoppers see the wrong legs."]
  tab.click(role(:tab, "Listings"))
  expect cells(tab, 1).size == 2
}
