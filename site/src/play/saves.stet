// The progress that's kept in the browser, and each way of changing it.
import storage
import ../play
import ../progress { Progress }
import ../sign { Sign }
import ../street { HouseNumber }

// A change is made to the newest save, which another tab may have written. `play` then follows that
// tab, so any call here can replace the game, its selection and its notice.
live slot = storage.slot("progress", Progress {}, on.outside_change: play.follow_other_tab())
pub live progress = @slot.value

pub fn record_move(number: HouseNumber, sign: Sign, par: Int) {
  play_in(number, it => it.record(number, sign, par))
}

pub fn record_hint(number: HouseNumber, is_new_step: Bool) {
  play_in(number, it => if is_new_step { it.count_hint(number) } else { it.join_lane(number) })
}

fn play_in(number: HouseNumber, change: pure fn(edit Progress)) {
  @slot.change(it => {
    it.last_house = number
    change(edit it)
  })
}

// Nobody has played, so it leaves the last house alone.
pub fn record_win_on_opening(number: HouseNumber, sign: Sign, par: Int) {
  @slot.change(it => it.record(number, sign, par))
}

pub fn set_last_house(number: HouseNumber) { @slot.change(it => it.last_house = number) }

pub fn remove_house(number: HouseNumber) { @slot.change(it => it.remove(number)) }
