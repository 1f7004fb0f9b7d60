// Color only adds emphasis. Whatever it marks is also said in words.
import extra/tui { Style }

pub const plain = Style {}
pub const strong = Style { bold: true }
pub const muted = Style { dim: true }
pub const ordered = Style { color: :cyan }
pub const caution = Style { color: :yellow, bold: true }
pub const urgent = Style { color: :red, bold: true }
pub const current_page = Style { reverse: true, bold: true }
