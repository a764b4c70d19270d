// The colors that every screen shares. None carries a meaning that isn't also in the text.
import extra/tui { Style }

pub const plain = Style {}
pub const heading = Style { bold: true }
pub const muted = Style { dim: true }
pub const accent = Style { color: :cyan, bold: true }
pub const good = Style { color: :green }
pub const handover = Style { color: :yellow }
pub const bad = Style { color: :red, bold: true }
