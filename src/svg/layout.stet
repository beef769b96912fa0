// The page has a header for the caption, then the stage, and then a footer for the legend. These
// sizes are in pixels.

pub const page_width = 960
pub const margin = 32
pub const header_height = 88
pub const footer_height = 64
