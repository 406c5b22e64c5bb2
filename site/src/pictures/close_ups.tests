import test_tabs { BrowserTab, css, open_tab, role }
import ../helpers/actions { click_each }
import ./helpers as drawings { most, points_on }

with test_tabs

// How far down a needle's point reaches, and how many corners it has there.
fn tip(fitted: Needle) -> (F64, Int) {
  heights = points_on(point_path(fitted)).map(point => point.y)
  (most(heights), heights.count(y => y == most(heights)))
}

test "a new needle comes to one point, which a blunt one has lost, and a ballpoint ends in an arc" {
  (sharp, blunt) =
    (tip(Needle { kind: :universal }), tip(Needle { kind: :ballpoint, is_blunt: true }))
  expect sharp.1 == 1 and blunt.1 > 1 and blunt.0 < sharp.0
  expect point_path(Needle { kind: :ballpoint }).contains(" A ")
}

fn eye_width(tab: BrowserTab) -> F64 { tab.bounding_box(css(".lens ellipse.recess")).width }

test "the lens shows the needle that's fitted, and which way it faces" {
  tab = open_tab("/")
  tab.click("From the spool")
  expect tab.count(css(".stage .needle, .groove, .flat")) == 0
  tab.click("Fine 70")
  expect tab.count(css(".stage .needle, .groove")) == 2 and tab.count(css(".flat")) == 0
  fine = eye_width(tab)
  click_each(tab, ["Jeans 100", "Turn needle round"])
  expect eye_width(tab) > fine
  expect tab.count(css(".groove")) == 0 and tab.count(css(".flat")) == 1
}

fn blade_length(tab: BrowserTab) -> F64 { tab.bounding_box(css(".steel:has(~ .groove)")).height }

test "a needle that has hit a pin is drawn shorter than a new one" {
  tab = open_tab("/")
  sharp = blade_length(tab)
  tab.click("Clunk")
  expect blade_length(tab) < sharp - 3.0
}

test "the bobbin's spring is drawn over its thread only when it holds it" {
  (held, free) = (css(".thread-lower + .spring"), css(".spring + .thread-lower"))
  tab = open_tab("/")
  expect (tab.count(held), tab.count(free)) == (1, 0)
  tab.click("Coat")
  expect (tab.count(held), tab.count(free)) == (0, 1)
  expect tab.is_visible(role(:img, "The bobbin thread is running free of its spring."))
}

fn gap_between_discs(tab: BrowserTab) -> F64 {
  discs = tab.bounding_boxes(css(".steel.disc"))
  discs[1].x - (discs[0].x + discs[0].width)
}

test "raising the foot lifts it off the cloth, and parts the discs" {
  tab = open_tab("/")
  lowered = tab.bounding_box(css(".stage .foot"))
  expect gap_between_discs(tab).is_near(0.0, 0.5)
  tab.click(css(".foot-lever .halo"))
  expect tab.bounding_box(css(".stage .foot")).y < lowered.y - 10.0
  expect gap_between_discs(tab) > tab.bounding_box(css(".cut-thread")).width
}
