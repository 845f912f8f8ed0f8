@import "stet/look";

@palette { color: #3450a8; gray: cool }

.board { position: relative; width: min(72dvh, 92vw); aspect-ratio: 1 }
.board canvas { position: absolute; inset: 0; width: 100%; height: 100% }
