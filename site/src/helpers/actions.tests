// Works the machine and the debrief, by the labels on their controls.
import test_tabs { BrowserTab, css, wait }
import ../rules/fabric { Fabric }
import ../rules/helpers as machines { Setup }
import ./reading { hint_text }

pub fn click_each(tab: BrowserTab, labels: [Text]) {
  for label in labels { tab.click(label) }
}

// The machine

pub const guides: List<Text> = [
  "Top guide", "Tension discs", "Check spring", "Take-up lever", "Needle guide", "Needle’s eye",
]

// Pulls the thread right out, and leads it through every guide again.
pub fn rethread(tab: BrowserTab) {
  tab.click("Top guide")
  click_each(tab, guides)
}

pub fn rethread_properly(tab: BrowserTab) {
  tab.click("Foot up")
  rethread(tab)
  tab.click("Foot down")
}

pub fn sew(tab: BrowserTab) {
  tab.click("Sew a test seam")
  wait(2s)
}

pub fn finish_mystery(tab: BrowserTab) {
  goal = tab.texts(css(".goal"))[0]
  cloth = Fabric.all.first_where(it => goal.contains(it.name)) else panic("it names no fabric")
  click_each(tab, [cloth.best_needle().label, cloth.best_pattern().label, "Rethread bobbin"])
  tab.type("Stitch length", "2.5")
  rethread_properly(tab)
  tab.type("Upper tension", "{cloth.best_dial()}")
  sew(tab)
}

// Opens Free play, and brings its machine to this setup by the page's own controls.
pub fn set_up(tab: BrowserTab, setup: Setup) {
  click_each(tab, ["Free play", setup.fabric.label, setup.needle.kind.label])
  if setup.needle.is_backward { tab.click("Turn needle round") }
  if setup.foot_for_threading == :lowered { rethread(tab) } else { tab.click("Needle’s eye") }
  if setup.needle.is_blunt { make_trouble(tab, "Blunt the needle") }
  if setup.slipped is some(open) {
    make_trouble(tab, "Flick the thread out of {open.guide.noun}")
  }

  if setup.bobbin == :loose { make_trouble(tab, "Unhook the bobbin thread") }
  if setup.foot == :raised { tab.click("Foot up") }
  tab.type("Upper tension", "{setup.dial}")
  tab.click(setup.pattern.label)
  tab.type("Stitch length", "{F64(setup.length) / 2.0}")
}

fn make_trouble(tab: BrowserTab, trouble: Str) { click_each(tab, ["Make trouble", trouble]) }

// The debrief

// Pulls the seam on the mat, and returns what the debrief says came of it.
pub fn pull(tab: BrowserTab) -> Text {
  expect tab.count(css(".pull-result")) == 0
  tab.click("Pull the seam")
  tab.texts(css(".pull-result")).join("")
}

pub const mend = "How do I mend this?"

// Presses the button under the cause's first listing, and returns what the card says.
pub fn ask_about(tab: BrowserTab, cause: Str) -> Text {
  row = tab.texts(css(".findings h3")).find(cause) else panic("the debrief doesn't name that")
  tab.click(css(".findings li:nth-child({row + 1}) button", text: mend))
  hint_text(tab)
}

// Opens a job, has its first seam explained, and asks about a cause.
pub fn open_card(tab: BrowserTab, job: Str, cause: Str) {
  click_each(tab, [job, "Just tell me"])
  _ = ask_about(tab, cause)

  // After this long, her next press can't be the second half of a double press.
  wait(1s)
}
