// The styles that the screens share.
import extra/tui { Style }

pub const muted = Style { dim: true }
pub const alarming = Style { color: :red, bold: true }
