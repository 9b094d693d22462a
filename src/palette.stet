// The colors that several parts of the window share.
import ./teams { Team }

pub const lead: Str = "#14110f"

// One color of glass, from where it's thinnest to where it's thickest.
pub data Tones { bright: Str, body: Str, deep: Str }

pub table tones(team: Team) -> Tones {
  :ruby  => Tones { bright: "#ff7d8c", body: "#e8173f", deep: "#9c0a2c" }
  :amber => Tones { bright: "#ffe68a", body: "#ffb012", deep: "#d47400" }
}
