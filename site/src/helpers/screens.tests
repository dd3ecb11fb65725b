// Screens of different sizes, and what can be seen on them.
import test_tabs { BrowserTab, css }

pub data Screen { width: Int, height: Int, has_touch: Bool = false, pixel_ratio: F64 = 1.0 }

pub fn phone(width: Int, height: Int) -> Screen { Screen { width, height, has_touch: true } }

pub const narrowest = Screen { width: 320, height: 568 }

// Touch can't be added to a page that's open, so pass such a screen to `open_farm`.
pub fn resize_to(tab: BrowserTab, screen: Screen) {
  tab.resize(screen.width, screen.height, screen.pixel_ratio)
}

// Whether all of it is on the screen, and nothing spills out of it.
pub fn fits(tab: BrowserTab, screen: Screen, target: Str) -> Bool {
  box = tab.bounding_box(target)
  0.0 <= box.x
    and box.x + box.width <= F64(screen.width)
    and 0.0 <= box.y
    and box.y + box.height <= F64(screen.height)
    and not tab.overflows_horizontally(target)
}

// Whether it fits, and none of it is under the bar with the main buttons.
pub fn is_in_view(tab: BrowserTab, screen: Screen, target: Str) -> Bool {
  fits(tab, screen, target)
    and not tab.bounding_box(target).overlaps(tab.bounding_box(css(".top .buttons")))
}

// How far down the page has been scrolled.
pub fn scroll_of(tab: BrowserTab) -> F64 { -tab.bounding_box(css("html")).y }

// Stops at the end of the page, if that comes first.
pub fn scroll_page_to(tab: BrowserTab, y: F64) {
  tab.scroll_by(css("html"), 0.0, y - scroll_of(tab))
}
