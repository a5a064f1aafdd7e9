// The styles that several parts of the screen share.
import extra/tui { Style }

pub const bold = Style { bold: true }
pub const faint = Style { dim: true }
pub const mishap_style = Style { color: :yellow, bold: true }
