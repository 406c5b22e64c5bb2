import test_tabs { BrowserTab, css, open_tab, wait }
import ../helpers/actions { click_each, rethread_properly }

with test_tabs

test "a stitch plays to its end, and can be played again" {
  tab = open_tab("/")
  tab.set_frame_rate(10)
  tab.click("Slow motion")
  expect tab.texts(css(".pulls b")) == ["0", "7"]
  wait(12s)
  expect tab.texts(css(".narration")) == ["The upper thread hangs in a loop below the cloth."]
  tab.click("Play")
  expect tab.is_visible("The needle carries the upper thread down through the cloth.")
  tab.press("escape")
  expect tab.count(css(".narration")) == 0
}

test "turning the handwheel pauses a skipped stitch where the hook misses" {
  tab = open_tab("/")
  tab.click("T-shirt")
  tab.click("Next stitch")
  tab.click("Slow motion")
  tab.type("Turn the handwheel", "2")
  wait(5s)
  expect tab.texts(css(".narration")) == ["The hook comes round for a loop of thread, and misses."]
  expect tab.texts(css(".pulls b")) == ["6", "6"]
}

// Where the finished stitch leaves the upper thread's lowest point and the bobbin thread's highest.
fn finished_reaches(tab: BrowserTab) -> List<Text> {
  tab.type("Turn the handwheel", "7")
  layers = tab.bounding_boxes(css(".slow-motion .cloth"))
  (top, bottom) = (layers[0].y, layers[1].y + layers[1].height)
  upper = tab.bounding_box(css(".slow-motion svg > .thread-upper"))
  lower = tab.bounding_box(css(".slow-motion svg > .thread-lower"))
  [upper.y + upper.height, lower.y].map(y => if y < top {
    "above"
  } else if y > bottom {
    "below"
  } else {
    "inside"
  })
}

fn replay_after(tab: BrowserTab, button: Str) -> List<Text> {
  click_each(tab, [button, "Slow motion"])
  reaches = finished_reaches(tab)
  tab.press("escape")
  reaches
}

test "the replay ends with the threads where that stitch left them" {
  tab = open_tab("/")
  expect replay_after(tab, "Bird’s nest") == ["below", "below"]
  expect replay_after(tab, "Coat") == ["above", "above"]
  expect replay_after(tab, "T-shirt") == ["inside", "inside"]
  expect replay_after(tab, "Next stitch") == ["above", "below"]
}

test "the replay is of the machine that sewed the seam, even once that's been put right" {
  tab = open_tab("/")
  rethread_properly(tab)
  click_each(tab, ["Denim", "Slow motion"])
  expect finished_reaches(tab) == ["below", "below"]
  expect tab.texts(css(".pulls > *"))
    == ["Upper thread pulls up", "0", "Bobbin thread and cloth hold back", "7"]
  expect tab.texts(css(".pulls .thread-upper")) == ["0"]
  expect tab.count(css(".slow-motion .cloth-cotton")) == 2
  expect tab.is_visible("Stitch 6, in slow motion") and tab.count(css(".slow-motion .lock")) == 5
}
