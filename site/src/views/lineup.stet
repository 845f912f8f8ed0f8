import ../picture/board { hoof_shape }
import ../rules/median { Side, side_of, Threshold }

// A patch's cells in order of thickness, with the hoofprint under the middle one.
pub view Lineup(tints: [Side?], hoofprint: Int, threshold: Threshold) {
  <ol class="lineup" aria-label="The patch, from thinnest to thickest">
    for place, tint in tints key place {
      <li>
        match tint {
          some(side) => <span class="seat {side.name}">{side.name}</span>
          none => <span class="seat undecided">"undecided"</span>
        }
        if place == tints.size / 2 {
          <span class="middle {side_of(hoofprint, threshold).name}"><Hoof/>"{hoofprint}"</span>
        }
      </li>
    }
  </ol>
}

pub view Hoof() {
  <svg viewBox="0 0 24 24" role="img" aria-label="Hoofprint"><path d={hoof_shape}/></svg>
}
