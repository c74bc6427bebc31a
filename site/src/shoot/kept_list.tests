import test_tabs { css }
import ../shop { attach_photo, mark_all, open_listing, open_shoot, small_catalog, totals }

with test_tabs

test "after a photo is attached, it's still the downloaded list that's marked" {
  tab = open_shoot(small_catalog())
  tab.click("Download")
  attach_photo(tab, "Small · Rust · Oak", "Front", "d.jpg")
  mark_all(tab)
  expect totals(tab)[0] == "Accurate 5 listings · 840 visits"
  open_listing(tab, "Small · Rust · Oak")
  expect tab.texts(css(".source")) == ["Its own shot, d.jpg", "Its own shot"]
  open_listing(tab, "Large · Rust · Oak")
  expect tab.texts(css(".diagnosis"))[0].starts_with("Shoppers see the wrong")
  expect tab.texts(css(".source")).all(it => it.starts_with("Borrowed from"))
}
