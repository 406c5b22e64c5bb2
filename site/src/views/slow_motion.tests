import test_tabs { css, open_tab, wait }

with test_tabs

test "a stitch plays to its end, and can be played again" {
  tab = open_tab("/")
  tab.set_frame_rate(10)
  tab.click("Slow motion")
  expect tab.texts(css(".pulls b")) == ["0", "7"]
  wait(12s)
  expect tab.texts(css(".narration")) == ["The upper thread hangs in a loop below the cloth."]
  tab.click("Play")
  expect tab.is_visible("The needle carries the upper thread down through the cloth.")
  tab.press("escape")
  expect tab.count(css(".narration")) == 0
}

test "turning the handwheel pauses a skipped stitch where the hook misses" {
  tab = open_tab("/")
  tab.click("T-shirt")
  tab.click("Next stitch")
  tab.click("Slow motion")
  tab.type("Turn the handwheel", "2")
  wait(5s)
  expect tab.texts(css(".narration")) == ["The hook comes round for a loop of thread, and misses."]
  expect tab.texts(css(".pulls b")) == ["6", "6"]
}
