import test_tabs { css }
import ../shop { open_shop }

with test_tabs

test "each group shows the share of its visits that see accurate pictures" {
  tab = open_shop()
  expect tab.texts(css("[role=treeitem] .name"))
    == ["Small", "Moss", "Rust", "Large", "Moss", "Rust"]
  expect tab.texts(css("[role=treeitem] .figure")).map(it => it.cut('%').0)
    == ["67", "89", "0", "50", "74", "0"]
}

test "a group's bar and a listing's mark agree with their figures" {
  tab = open_shop()
  expect (tab.attribute(
    css("[role=treeitem][aria-level='1'][aria-posinset='1'] .bar span"),
    "style",
  ) else "").contains("67%")
  tab.click("Large · Moss · Steel")
  expect tab.texts(css("[role=treeitem]:has([data-verdict=accurate]):has(.own) .figure")) == ["200"]
  expect tab.texts(css("[role=treeitem]:has([data-verdict=misleading]) .figure")) == ["70"]
}

test "a group's overview counts only what it holds" {
  tab = open_shop()
  tab.click(css("[role=treeitem] .name", text: "Large"))
  expect tab.texts(css(".summary .legend li"))
    == ["Accurate 1 listing · 200 visits", "Misleading 3 listings · 200 visits"]
  expect tab.texts(css(".contact small")) == [
    "Accurate · 200 visits",
    "Misleading · 110 visits",
    "Misleading · 70 visits",
    "Misleading · 20 visits",
  ]
  tab.click("All listings")
  expect tab.texts(css(".headline em")) == ["40% of visits"]
}

test "a listing says where each picture is from, and what's wrong with it" {
  tab = open_shop()
  tab.click("Large · Moss · Steel")
  expect tab.texts(css(".diagnosis")) == ["Shoppers see the wrong legs."]
  expect tab.texts(css(".pill")) == ["Accurate", "Misleading"]
  expect tab.texts(css(".source")) == [
    "Borrowed from Large · Moss · Oak, 2 steps away",
    "Borrowed from Small · Moss · Oak, 6 steps away",
  ]
  expect tab.texts(css("[role=treeitem][aria-selected=true] .name")) == ["Steel"]

  tab.click("Small · Moss · Oak")
  expect tab.texts(css(".source")) == ["Its own shot, a.jpg", "Its own shot, b.jpg"]
  expect tab.texts(css(".crumbs button")) == ["All listings", "Small", "Moss"]
}
