import test_tabs { BrowserTab, css }
import ../shop { enter, open_listing, open_shop, opening_totals, totals }

with test_tabs

fn row(label: Str) -> Text { css("[role=treeitem] .name", text: label) }

fn rows(tab: BrowserTab) -> List<Text> { tab.texts(css("[role=treeitem] .name")) }

test "nesting by fabric alone regroups the listings, and leaves the same ones accurate" {
  tab = open_shop()
  tab.click("Nest by…")
  expect tab.texts(css(".effect dd")) == ["0 → 0", "4 → 4", "4 → 4"]
  tab.click(css("dialog label", text: "Size"))
  tab.click("Nest")
  expect rows(tab)[..6]
    == ["Moss", "Small · Oak", "Small · Steel", "Large · Oak", "Large · Steel", "Rust"]
  expect totals(tab) == opening_totals
}

test "the levels can be put in another order" {
  tab = open_shop()
  tab.click("Nest by…")
  tab.focus(css("dialog li:first-child button"))
  for key in ["space", "down", "space"] { tab.press(key) }
  tab.click("Nest")
  expect rows(tab) == ["Moss", "Small", "Large", "Rust", "Small", "Large"]
}

test "a canceled nesting changes nothing, and is forgotten" {
  tab = open_shop()
  tab.click("Nest by…")
  tab.click(css("dialog label", text: "Legs"))
  tab.press("escape")
  expect tab.is_disabled("Undo last change")
  tab.click("Nest by…")
  expect tab.count(css("dialog input:checked")) == 2
}

test "a listing that's dragged to another group borrows from its new relatives" {
  tab = open_shop()
  open_listing(tab, "Small · Rust · Steel")
  expect tab.texts(css(".source"))[0] == "Borrowed from Small · Moss · Oak, 4 steps away"
  tab.drag(row("Steel"), row("Large"))
  expect tab.texts(css(".source"))[0] == "Borrowed from Large · Moss · Oak, 3 steps away"
  expect tab.texts(css(".diagnosis")) == ["Shoppers see the wrong size, fabric and legs."]
  expect rows(tab).has("Small · Rust · Steel")

  tab.click("Nest by…")
  expect tab.texts(css(".effect dd"))[0] == "1 → 0"
}

test "a row can be moved by the keys that the hint names" {
  tab = open_shop()
  open_listing(tab, "Small · Rust · Steel")
  expect tab.has_text(css(".hint"), "Alt, Shift and an arrow")
  tab.press_in(css("[role=tree]"), "alt+shift+left")
  expect tab.texts(css(".crumbs button")) == ["All listings", "Small"]
}

test "a new group is named at once, and a blank name is refused" {
  tab = open_shop()
  tab.click("Group")
  expect tab.is_focused("Group name") and tab.has_text(css(".empty"), "no listings")
  enter(tab, "Group name", "Outlet")
  enter(tab, "Group name", "  ")
  expect tab.is_visible("Give it a name.") and rows(tab).last() == "Outlet"
}

test "ungrouping keeps a group's listings, and removing it doesn't" {
  tab = open_shop()
  tab.click(row("Large"))
  tab.click("Ungroup")
  expect totals(tab) == opening_totals
  tab.click("Undo last change")
  tab.click(row("Large"))
  tab.click("Remove group")
  expect tab.is_visible(
    "Removed Large and its 4 listings. 1 shot went too, and no other listing lost its accuracy."
  )
  expect totals(tab) == ["Accurate 1 listing · 400 visits", "Misleading 3 listings · 200 visits"]
}
