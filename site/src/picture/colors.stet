// The board's colors. style.css has the same ones for the controls.
pub const ink = "#1b2a4a"
pub const pencil = "#55658a"
pub const snow = "#fbfdff"
pub const written = "#2848b8"
pub const selection = "#2848b8"
pub const clash = "#c0263c"
