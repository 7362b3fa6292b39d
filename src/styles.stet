// The colors. Each thing that they mark also has a word or a symbol, for screens without them.
import extra/tui { Style }
import ./verdict { Outcome }

pub const plain = Style {}
pub const quiet = Style { dim: true }
pub const strong = Style { bold: true }
pub const setting = Style { color: :cyan, bold: true }
pub const pinned = Style { color: :magenta }
pub const good = Style { color: :green }
pub const doubtful = Style { color: :yellow }
pub const bad = Style { color: :red, bold: true }

// These are drawn on `shade` as well as on the terminal's own background, light or dark.
pub const shade = tui.Color.numbered(238)
pub const reading = Style { color: :numbered(245) }
pub const average = Style { color: :numbered(75) }
pub const firing = Style { color: :numbered(203) }

pub table of_outcome(outcome: Outcome) -> Style {
  :caught(_)         => good
  :already_firing(_) => doubtful
  :missed            => bad
}
