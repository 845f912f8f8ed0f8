// The board's colors. style.css has the same ones for the controls.
import ../rules/median { Side }

pub const ink = "#1b2a4a"
pub const pencil = "#46557a"
pub const struck = "rgb(70 85 122 / 0.55)"
pub const snow = "#fbfdff"
pub const written = "#2848b8"
pub const selection = "#2848b8"
pub const hint = "#0a9a74"
pub const line = "#8a2be2"
pub const clash = "#c0263c"
pub const clash_wash = "#ffb3ba"

pub table tint(side: Side?) -> Str {
  some(:thinner) => "#fbe3a1"
  some(:thicker) => "#b5d3f7"
  none           => snow
}

pub table deep_tint(side: Side) -> Str {
  :thinner => "#c98a08"
  :thicker => "#3f7fd6"
}
