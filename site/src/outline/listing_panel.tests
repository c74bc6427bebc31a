import test_tabs { css }
import ../shop { enter, open_listing, open_shop, opening_totals, totals }

with test_tabs

test "an attached shot fixes the relatives that look alike in its view, until it's detached" {
  tab = open_shop()
  open_listing(tab, "Large · Moss · Steel")
  tab.click("Mark as taken: Side")
  expect tab.texts(css(".diagnosis")) == ["Every picture matches what it sells."]
  expect totals(tab) == ["Accurate 4 listings · 720 visits", "Misleading 4 listings · 280 visits"]

  open_listing(tab, "Large · Moss · Steel")
  tab.click("Detach shot: Side")
  expect totals(tab) == opening_totals
}

test "a sofa that can't be brought in still takes shots, and lends them" {
  tab = open_shop()
  open_listing(tab, "Large · Moss · Steel")
  tab.click("Can be brought to the studio")
  expect not tab.is_checked("Can be brought to the studio")
  tab.click("Mark as taken: Side")
  open_listing(tab, "Small · Moss · Steel")
  expect tab.texts(css(".source")) == [
    "Borrowed from Small · Moss · Oak, 2 steps away",
    "Borrowed from Large · Moss · Steel, 6 steps away",
  ]
  expect totals(tab) == ["Accurate 4 listings · 720 visits", "Misleading 4 listings · 280 visits"]
}

test "a view that loses its only shot leaves every listing without a picture" {
  tab = open_shop()
  open_listing(tab, "Small · Moss · Oak")
  tab.click("Detach shot: Side")
  expect tab.texts(css(".pill")) == ["Accurate", "No picture"]
  expect totals(tab) == ["Misleading 4 listings · 280 visits", "No picture 4 listings · 720 visits"]
  expect tab.texts(css(".headline")) == ["100% of visits get a wrong or missing picture."]
}

test "visits are kept unless they aren't a count" {
  tab = open_shop()
  open_listing(tab, "Small · Rust · Oak")
  enter(tab, "Visits", "1120")
  for nonsense in ["-5", "lots", "", "99999999999999999999"] { enter(tab, "Visits", nonsense) }
  expect totals(tab)[1] == "Misleading 6 listings · 1,400 visits"
}

test "visits that are half typed go to their own listing when another is opened" {
  tab = open_shop()
  open_listing(tab, "Small · Rust · Oak")
  tab.type("Visits", "125")
  tab.click(css("[role=treeitem] .name", text: "Steel"))
  expect tab.value("Visits") == "30"
  expect totals(tab)[1] == "Misleading 6 listings · 405 visits"
}

test "a removed listing takes its shots with it, and the toast brings both back" {
  tab = open_shop()
  open_listing(tab, "Large · Moss · Oak")
  tab.click("Remove listing")
  expect totals(tab) == ["Accurate 1 listing · 400 visits", "Misleading 6 listings · 400 visits"]
  tab.click("Undo")
  expect totals(tab) == opening_totals
}
