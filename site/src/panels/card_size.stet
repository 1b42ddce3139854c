// The card's size, and the distances that follow from it. The page hands these to style.css, which
// places the card and the messages by them. If you change a size, also see the two media queries
// that are named there under "Where the messages stand".

// In rem. In a wide window the card stands at one side, `margin` from the edge.
pub const width = 12.0
pub const margin = 0.6

// In rem. Its words decide its height, so these are measured, and page_tests/layout.tests keeps
// them true. In an upright window it lies across, and a heap's is the taller since it may name an
// order.
pub const tallest_at_side = 13.75
pub const tallest_across = 8.0
pub const tallest_across_for_pond = 6.75

// At the browser's usual size of text.
pub fn pixels(rem: F64) -> F32 { F32((rem * 16.0).ceil()) }

// The card goes to the far side when the pointer is within this many pixels of the window's left,
// or of the top bar. There it covers more of the works, so it waits until the pointer is nearly on
// it. Each is how far the card reaches, and a small gap.
pub const near_left = pixels(margin + width) + 28
pub const near_top_for_pond = pixels(tallest_across_for_pond) + 9
pub const near_top_for_heap = pixels(tallest_across) + 14
