import test_tabs { css, open_tab }
import ./shop { open_shop }

with test_tabs

test "the page opens on the sample range" {
  expect open_tab("/").texts(css(".headline")) == ["34% of visits see a picture of the wrong sofa."]
}

test "the overview totals the verdicts, and sketches the most visited mistakes" {
  tab = open_shop()
  expect tab.texts(css(".headline")) == ["40% of visits see a picture of the wrong sofa."]
  expect tab.texts(css(".summary .legend li"))
    == ["Accurate 2 listings · 600 visits", "Misleading 6 listings · 400 visits"]
  expect tab.texts(css(".worst header > :first-child"))
    == ["Small · Rust · Oak", "Large · Rust · Oak", "Large · Moss · Steel"]
  expect tab.texts(css(".worst .wrong")) == ["Moss", "Moss", "Oak"]
}

test "a sketch draws the borrowed sofa, and rings only what it gets wrong" {
  tab = open_shop()
  expect tab.attribute(css(".worst li:nth-child(2) .shown svg"), "aria-label") == "Large · Moss"
  expect tab.attribute(css(".worst li:nth-child(2) .mistake"), "data-feature") == "fabric"
  expect tab.count(css(".worst li:nth-child(2) .leg")) == 0
  expect tab.attribute(css(".worst li:nth-child(3) .mistake"), "data-feature") == "legs"
  expect tab.count(css(".worst li:nth-child(3) .shown .leg[data-shape=taper]")) == 2
  expect tab.count(css(".worst li:nth-child(3) .sold .leg[data-shape=hairpin]")) == 2
}
