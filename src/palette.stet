// The colors and the widths of lead that several parts of the window share.
import ./teams { Team }

pub const lead: Str = "#14110f"

// How wide the lead is painted around a pane, around a net, under the chalk's white, and around the
// jewels and other glass of the border.
pub const pane_lead: F64 = 300
pub const net_lead: F64 = 420
pub const chalk_lead: F64 = 960
pub const border_lead: F64 = 340

// The white glass of the chalk and the footballs.
pub const chalk_white: Str = "#f1edda"

// The light of a flash, a puff, a lamp or a numeral.
pub const warm_light: Str = "#fffbe0"

// One color of glass, from where it's thinnest to where it's thickest.
pub data Tones { bright: Str, body: Str, deep: Str }

pub table tones(team: Team) -> Tones {
  :ruby  => Tones { bright: "#ff7d8c", body: "#e8173f", deep: "#9c0a2c" }
  :amber => Tones { bright: "#ffe68a", body: "#ffb012", deep: "#d47400" }
}
