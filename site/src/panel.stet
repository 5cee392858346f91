// The choice between the tray and the celebration. All of that rule is here.
import ./sign { Sign, Spot }

// What the workbench shows under its advice.
pub type Panel = tray | tray_with_done | celebration

// What has just happened. `change` is any change to the walls but a letter from the tray, and
// `loading` is reading them from the save, when a house opens or another tab has changed it.
pub type Cause = peg_tap | hint | tray_letter(spot: Spot) | change | done | loading

// `sign` is as the cause has left it, and `is_first_star` says that it has just earned the star.
pub fn Panel.after(self, cause: Cause, sign: Sign, is_first_star: Bool) -> Panel {
  // A dark house is never celebrated, and a lit one's tray never lacks Done.
  claim (result == :tray) == not sign.is_lit()

  if not sign.is_lit() { return :tray }

  last_peg = sign.history.size - 1
  match cause {
    :peg_tap | :hint => :tray_with_done
    :done | :loading => :celebration

    // A first word can light the house before it's finished, so only its last letter ends the tray.
    :tray_letter(spot) if spot.room == 0 and spot.peg < last_peg => :tray_with_done
    :tray_letter(spot) if spot.room == 0 => :celebration

    // A house that has just lit up or earned its star is celebrated, and any other stays as it was.
    :tray_letter(_) | :change => if self == :tray or is_first_star { :celebration } else { self }
  }
}
