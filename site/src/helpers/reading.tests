// Reads back what the page shows, and changes nothing.
import test_tabs { BrowserTab, css }

pub const tip = "[role=tooltip]"
pub const open_job_tab = "[role=tab][aria-selected=true]"

pub fn open_job_title(tab: BrowserTab) -> Text { tab.texts(css(open_job_tab)).join("") }

pub fn notice(tab: BrowserTab) -> Text { tab.texts(css(".notice")).join("") }

pub fn hint_text(tab: BrowserTab) -> Text { tab.texts(css(".hint p")).join("") }

pub fn loops_underneath(tab: BrowserTab) -> Int {
  tab.count(css(".face-underside .loop .thread-upper"))
}

pub fn done_jobs(tab: BrowserTab) -> List<Text> { tab.texts(css("[role=tab]:has(.done)")) }

pub fn column(tab: BrowserTab, number: Int) -> List<Text> {
  tab.texts(css(".notebook td:nth-child({number})"))
}

// All that the page shows of the open job's machine, notebook and seam.
pub fn work_as_shown(tab: BrowserTab) -> List<Text> {
  tab.texts(
    css(
      "{open_job_tab}, .goal, .controls [aria-pressed=true], .debrief, .notebook td, .notebook [aria-pressed=true]"
    )
  )
    + [1, 2, 3].map(number => tab.name_of(css(":nth-child({number} of .lens)")))
    + [tab.name_of(css(".stage > svg")), tab.value("Upper tension"), tab.value("Stitch length")]
}

pub fn is_on_phone_screen(tab: BrowserTab, target: Str) -> Bool {
  box = tab.bounding_box(target)
  box.x >= 0.0 and box.x + box.width <= 390.0 and box.y >= 0.0 and box.y + box.height <= 800.0
}
