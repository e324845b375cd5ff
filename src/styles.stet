import extra/tui { Style }
import ./outlook { Status }
import ./remarks { Tone }

// The rows, or the columns, that a panel's border takes.
pub const border_size = 2

pub const strong = Style { bold: true }
pub const faint = Style { dim: true }
pub const good = Style { color: :green }
pub const warning = Style { color: :yellow, bold: true }
pub const bad = Style { color: :red, bold: true }

pub table status_style(status: Status) -> Style {
  :off                  => faint
  :clear                => good
  :detour               => warning
  :cut_off or :no_route => bad
}

pub table tone_style(tone: Tone) -> Style {
  :plain     => Style {}
  :aside     => faint
  :good_news => good
  :bad_news  => bad
}
