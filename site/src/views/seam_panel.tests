import test_tabs { BrowserTab, css, open_tab, wait }
import ../helpers/actions { rethread_properly, sew }
import ../helpers/opening { open_phone }

with test_tabs

test "a stitch is picked on the drawing or by the arrows, which wrap round" {
  tab = open_tab("/")
  expect tab.texts(css(".reading"))
    == ["Stitch 6. The upper thread hangs in a loop below the cloth."]
  rethread_properly(tab)
  sew(tab)
  tab.click(css(".column-1 rect"))
  expect tab.texts(css(".reading"))
    == ["Stitch 1. The threads lock 48% of the way down, out of sight."]
  tab.click("Previous stitch")
  expect tab.texts(css(".reading"))
    == ["Stitch 14. The threads lock 51% of the way down, out of sight."]
}

// How far down the cloth the upper thread is drawn to reach at the sixth stitch, as a percentage.
fn drawn_depth(tab: BrowserTab) -> F64 {
  top = tab.bounding_box(css(".section > :nth-child(1)"))
  thread = tab.bounding_box(css(":nth-child(6 of .lock)"))
  100.0 * (thread.y + thread.height - top.y) / (2.0 * top.height)
}

test "the cross section draws the lock at the depth that's worked out" {
  tab = open_tab("/")
  rethread_properly(tab)
  for (dial, depth) in [(3, 75.0), (4, 50.0), (5, 25.0)] {
    tab.type("Upper tension", "{dial}")
    sew(tab)

    // The thread goes 5 units past the lock, in cotton that's drawn 41 thick.
    expect drawn_depth(tab).is_near(depth + 12.0, 5.0)
  }
}

test "each face has its own thread, and the cross section hangs the loops below the cloth" {
  tab = open_tab("/")
  expect tab.count(css(".face-top .spans .thread-upper")) == 14
  expect tab.count(css(".face-underside .spans .thread-lower")) == 14

  // This loop is 110% outside the cloth, which is drawn as 33 units, and the thread goes 5 past it.
  expect drawn_depth(tab).is_near(100.0 + 100.0 * 38.0 / 41.0, 8.0)
}

fn stitch_being_read(tab: BrowserTab) -> Text { tab.texts(css(".reading b")).join("") }

test "a scroll that starts on a stitch doesn't pick it, and a tap does" {
  tab = open_phone()
  eleventh = css(".column-11 rect")
  top = tab.bounding_box(css("h1")).y
  tab.finger_down(eleventh, 10.0, 150.0)
  tab.finger_move(eleventh, 10.0, 20.0)
  tab.finger_up()
  wait(1s)
  expect tab.bounding_box(css("h1")).y < top
  expect stitch_being_read(tab) == "Stitch 6."
  tab.tap(eleventh)
  expect stitch_being_read(tab) == "Stitch 11."
}

test "on a magnified seam, a drag or a right click picks no stitch, and a click does" {
  tab = open_tab("/")
  tab.click("Zoom in")
  wait(1s)
  eighth = css(".column-8 rect")
  tab.hover(eighth)
  tab.pointer_down()
  tab.hover(css(".column-9 rect"))
  tab.pointer_up()
  tab.right_click(eighth)
  expect stitch_being_read(tab) == "Stitch 6."
  tab.click(eighth)
  expect stitch_being_read(tab) == "Stitch 8."
}
