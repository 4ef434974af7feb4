// The colors that mean the same wherever they're on the screen.
import extra/tui { Style }

pub const flag_style = Style { color: :yellow, bold: true }
pub const over_limit_style = Style { color: :red, bold: true }
