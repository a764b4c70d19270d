// The look that every screen shares. No color has a meaning that isn't also in the text.
import extra/term_ui { Length }
import extra/tui { Style }

pub const dialog_width = Length.fixed(74)

pub const plain = Style {}
pub const heading = Style { bold: true }
pub const muted = Style { dim: true }
pub const accent = Style { color: :cyan, bold: true }
pub const good = Style { color: :green }
pub const handover = Style { color: :yellow }
pub const bad = Style { color: :red, bold: true }
