import test_tabs { css, open_tab }

with test_tabs

test "the page opens on a seam with loops of upper thread underneath" {
  tab = open_tab("/")
  expect tab.count(css(".face-underside .loop .thread-upper")) == 14
  expect tab.count(css(".face-top .loop")) == 0
}
