// Opens the page in a window of some size.
import test_tabs { BrowserTab, open_blank_tab }

pub fn open_phone() -> BrowserTab { open_sized(390) }

// A window that's narrow enough for the single column has a touch screen.
pub fn open_sized(width: Int, height: Int = 800, browser: Str = "tab") -> BrowserTab {
  tab = open_blank_tab(browser: browser)
  if width < 900 { tab.add_touch_screen() }
  tab.resize(width, height)
  tab.visit("/")
  tab
}

// This is tall enough to show all the controls without a scroll.
pub fn open_desktop() -> BrowserTab { open_sized(1280, height: 1000) }
