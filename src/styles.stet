import extra/tui { Style }

pub const strong = Style { bold: true }
pub const faint = Style { dim: true }
pub const good = Style { color: :green }
pub const warning = Style { color: :yellow, bold: true }
pub const bad = Style { color: :red, bold: true }
