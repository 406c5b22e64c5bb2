import test_tabs { BrowserTab, css, wait }

pub const guides: List<Text> = [
  "Top guide", "Tension discs", "Check spring", "Take-up lever", "Needle guide", "Needle’s eye",
]

pub fn click_each(tab: BrowserTab, labels: [Text]) {
  for label in labels { tab.click(label) }
}

pub fn sew(tab: BrowserTab) {
  tab.click("Sew a test seam")
  wait(2s)
}

// Pulls the thread right out, and leads it through every guide again.
pub fn rethread(tab: BrowserTab) {
  tab.click("Top guide")
  click_each(tab, guides)
}

pub fn rethread_properly(tab: BrowserTab) {
  tab.click("Foot up")
  rethread(tab)
  tab.click("Foot down")
}

pub fn notice(tab: BrowserTab) -> Text { tab.texts(css(".notice")).join("") }

pub fn loops_underneath(tab: BrowserTab) -> Int {
  tab.count(css(".face-underside .loop .thread-upper"))
}
