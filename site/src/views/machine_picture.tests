import test_tabs { css, open_tab, role }
import ../helpers { click_each, rethread_properly }

with test_tabs

test "the lens shows whether the thread is between the discs" {
  tab = open_tab("/")
  expect tab.is_visible(role(:img, "The discs are closed, with the thread lying outside them."))
  expect tab.attribute(css(".cut-thread"), "cy") == "-25"
  tab.click(css(".foot-lever .halo"))
  expect tab.is_visible(role(:img, "The discs are apart, with the thread lying outside them."))
  tab.click(css(".marker-discs .halo"))
  expect tab.count(css(".cut-thread")) == 0
  rethread_properly(tab)
  expect tab.is_visible(role(:img, "The discs are closed, with the thread between them."))
  expect tab.attribute(css(".cut-thread"), "cy") == "0"
}

test "the picture follows the dial and the needle" {
  tab = open_tab("/")
  tab.type("Upper tension", "7")
  expect tab.texts(css(".dial .set")) == ["7"]
  click_each(tab, ["Jeans 100", "Turn needle round"])
  expect tab.is_visible(role(:img, "A new Jeans 100, with its flat side to the front."))
  expect tab.count(css(".flat")) == 1
}
