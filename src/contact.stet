// Whether the bubble survives touching something.
import ./shell { Cell }

// Speeds are in millimeters a second. These are the fastest that each kind of ice can bear.
const sound_ice_limit = 50
const cracked_ice_limit = 30

// A cell that touches, and its own speed, which includes the shell's spin.
pub data Touch { cell: Cell, speed: Size }

pub fn Touch.limit(self) -> Size {
  if @cell.is_cracked() { cracked_ice_limit } else { sound_ice_limit }
}

pub type Verdict = holds | wet | too_fast | crack_gives

pub fn judge(touches: [Touch]) -> Verdict {
  require not touches.is_empty()

  // **Survival.** It depends on the cells that touch and their speed, and on nothing else.
  claim (result is :holds) == every touch in touches {
    touch.cell is :ice(ice) and touch.speed <= if ice.is_cracked { 30 } else { 50 }
  }

  // The bubble never rests on film, however gently it arrives, and the player is told why.
  claim (result is :wet) == any touch in touches { touch.cell is :film(_) }

  if touches.any(touch => touch.cell is :film(_)) { return :wet }
  if touches.any(touch => touch.speed > sound_ice_limit) { return :too_fast }
  if touches.any(touch => touch.speed > touch.limit()) { return :crack_gives }
  :holds
}
