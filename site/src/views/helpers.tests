import test_tabs { BrowserTab, css, open_blank_tab }

// The page on a laptop that asks for no animation, so that a board is at the end of its slide.
pub fn open_still() -> BrowserTab {
  tab = open_blank_tab()
  tab.resize(1440, 900)
  tab.set_reduced_motion(true)
  tab.visit("/")
  tab
}

// The left, top, width and height of a rectangle in a drawing, which are in inches.
pub fn rect_of(tab: BrowserTab, selector: Str) -> List<Text> {
  ["x", "y", "width", "height"].map(name => tab.attribute(css(selector), name) else "missing")
}

pub fn verdict(tab: BrowserTab) -> Text { tab.texts(css(".verdict")).join("") }
