// What the page's code needs to know about its layouts, which site/layouts.css lists.

const stacked = "(width <= 53.75em)"

// Whether the dinners are below the meadow, and not beside it.
pub fn is_stacked() -> Bool { Window.matches_media(stacked) }

// Whether the whole map's numbers would be too small to read. They're sized by the map's frame and
// not by the font, and in a sideways window that frame is short, or has the sums beside it.
pub fn is_map_small() -> Bool {
  Window.matches_media("(width < 700px), {stacked} and (orientation: landscape)")
}
