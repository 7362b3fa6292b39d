// The colors. Each thing that they mark also has a word or a symbol, for screens without them.
import extra/tui { Style }
import ./verdict { Outcome }

pub const plain = Style {}
pub const quiet = Style { dim: true }
pub const strong = Style { bold: true }
pub const setting = Style { color: :cyan, bold: true }
pub const good = Style { color: :green }
pub const doubtful = Style { color: :yellow }
pub const bad = Style { color: :red, bold: true }

pub table of_outcome(outcome: Outcome) -> Style {
  :caught(_)         => good
  :already_firing(_) => doubtful
  :missed            => bad
}
