// Opens the page for a test, whose clock starts on Monday, March 1, 2027.
import test_tabs { BrowserTab, open_blank_tab, wait }

// The window is tall, since the table draws only the rows that are in view.
pub fn open_office(language: Str = "en-US") -> BrowserTab {
  tab = open_blank_tab()
  tab.set_language(language)
  tab.resize(1500, 2000)
  tab.visit("/")
  tab
}

pub fn open_laptop() -> BrowserTab {
  tab = open_office()
  tab.resize(1366, 768)
  tab
}

// This is another browser, with a marina of its own.
pub fn open_touch_screen(width: Int = 390, height: Int = 800) -> BrowserTab {
  tab = open_blank_tab(browser: "touch")
  tab.add_touch_screen()
  tab.resize(width, height)
  tab.visit("/")
  tab
}

pub fn show_every_row(tab: BrowserTab) { tab.resize(1500, 2000) }

// The page is closed meanwhile, or every one of its timers would have to run.
pub fn skip_days(edit tab: BrowserTab, count: Int) {
  tab.close()
  wait(24h * count)
  tab = open_office()
}
