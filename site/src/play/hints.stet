// What a press of the bulb does.
import ../advice
import ../bulb { Bulb, topic_of }
import ../hint { hint_for }
import ../play
import ./notice
import ./saves
import ./selection

var bulb = Bulb()

pub live has_hint = not (play.is_lit and play.visit.has_star())

pub fn ask() {
  aim = play.visit.aim()
  hint = hint_for(play.game.sign, play.puzzle.example(aim), play.puzzle.routes) else return
  topic = topic_of(hint, play.game.sign)
  is_showing = notice.shown is some(shown) and shown.topic == topic
  is_new_step = @bulb.press(topic, is_showing)
  selection.select(hint.spot())
  play.update_panel(:hint)
  notice.show(advice.explain_hint(hint, @bulb.step(topic), aim, play.game), topic)

  // This comes last, since saving can bring in another tab's walls, which take the hint away.
  saves.record_hint(play.number, is_new_step)
}

pub fn forget_steps() { @bulb = Bulb() }
