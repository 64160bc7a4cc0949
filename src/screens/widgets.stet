// The styles and the legend that the screens share.
import extra/term_ui as ui
import extra/tui { Run, Style }

pub const bold = Style { bold: true }
pub const dim = Style { dim: true }

// Each entry is a sample of a line, its style and its meaning.
pub fn legend(entries: [(Str, Style, Str)]) {
  runs = entries.flat_map(((sample, style, meaning)) => [
    Run { text: sample, style },
    Run { text: " {meaning}  " },
  ])
  ui.styled_text(runs, wraps: false)
}
