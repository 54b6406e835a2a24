// The two widths at which the page's layout changes. A media query can't use a variable, so the
// style sheets spell them out, and these must match.

const phone = "(max-width: 40rem)"
const panel_below_tree = "(max-width: 62rem)"

pub fn is_phone() -> Bool { Window.matches_media(phone) }

pub fn is_panel_below_tree() -> Bool { Window.matches_media(panel_below_tree) }
