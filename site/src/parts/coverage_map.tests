import test_tabs { css }
import ../shop { open_shop }

test "a mark lies under its fabric and beside its size and legs, and opens its listing"
    with test_tabs {
  tab = open_shop()
  expect tab.texts(css(".map .fabric")) == ["Moss", "Rust"]
  expect tab.texts(css(".map .size, .map .legs"))
    == ["Small", "Oak", "Steel", "Large", "Oak", "Steel"]
  expect tab.count(css(".cell[data-verdict=accurate]")) == 2
  expect tab.count(css(".cell[data-verdict=misleading]")) == 6

  mark = "Large · Rust · Steel: Misleading, 20 visits"
  expect tab.bounding_box(mark).x == tab.bounding_box(css(".map .fabric", text: "Rust")).x
  expect tab.bounding_box(mark).y > tab.bounding_box(css(".map .size", text: "Large")).y
  expect tab.bounding_box(css(".cell[aria-label^=\"Small · Moss · Oak\"] .mark")).width > 20.0
  tab.click(mark)
  expect tab.texts(css(".diagnosis")) == ["Shoppers see the wrong fabric and legs."]
}

expect [0, 100, 400].map(visits => mark_percent(visits, 400)) == [28, 56, 84]
expect mark_percent(0, 0) == 28
