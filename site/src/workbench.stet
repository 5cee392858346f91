// The repairs that are left, a word of advice, and a tray of letters.
import icons { Icon }
import ./accident { Letter }
import ./advice
import ./celebration { Celebration }
import ./play
import ./play/hints
import ./play/notice
import ./play/selection
import ./play/undo_history
import ./controls { Tool }
import ./refunds { RefundNotice }

const key_rows: List<Text> = ["QWERTYUIOP", "ASDFGHJKL", "ZXCVBNM"]

pub view Workbench() {
  <section class="workbench" aria-label="Workbench">
    <div class="tools">
      <Repairs left={play.game.repairs_left()} allowance={play.game.allowance()}/>
      <HintButton/>
      <Tool
        label="Undo"
        icon={icons.undo_2}
        disabled={not undo_history.can_undo}
        on.click={undo_history.undo()}
      />
      <Tool
        label="Redo"
        icon={icons.redo_2}
        disabled={not undo_history.can_redo}
        on.click={undo_history.redo()}
      />
      <Tool label="Start over" icon={icons.paint_roller} on.click={play.start_over()}/>
    </div>
    <RefundNotice/>
    <p class="advice" class.notice={notice.shown is not none} role="status">{play.message}</p>
    if play.panel == :celebration { <Celebration/> } else { <LetterTray/> }
  </section>
}

view HintButton() {
  <div class="bulb">
    <Tool
      label="Hint"
      icon={icons.lightbulb}
      warning={if play.visit.can_still_earn_gold() { advice.hint_costs_gold } else { none }}
      disabled={not hints.has_hint}
      on.click={hints.ask()}
    />
    if play.visit.hints > 0 {
      <span class="hints">{advice.count_hints(play.visit.hints)}</span>
    }
  </div>
}

view Repairs(left: Int, allowance: Int) {
  <p class="repairs">
    for index in 0..allowance {
      <span class="hammer" class.spent={index >= left}><Icon name={icons.hammer}/></span>
    }
    <span class="count">"{left} of {allowance.with_noun("repair", "repairs")} left"</span>
  </p>
}

view LetterTray() {
  live helpful = play.game.helpful_letters(selection.spot)

  <div class="tray" role="group" aria-label="Letters">
    for row in key_rows {
      <div class="keys">
        if row == key_rows.last() {
          // Its place is kept, so that the keys don't move as the house lights up or goes dark.
          <div class="done">
            if play.panel == :tray_with_done {
              <button on.click={play.update_panel(:done)}>"Done"</button>
            }
          </div>
        }
        for byte in row.bytes key byte {
          <Key letter={byte} is_helpful={@helpful.has(byte)}/>
        }
        if row == key_rows.last() {
          <button class="plain key erase" on.click={play.erase()}>"Erase"</button>
        }
      </div>
    }
    <small>"A glowing key makes a word in the selected room."</small>
  </div>
}

view Key(letter: Letter, is_helpful: Bool) {
  <button
    class="plain key"
    class.helpful={is_helpful}
    aria-description={if is_helpful { "Makes a word" }}
    on.click={play.tap_letter(letter)}
  >
    "{Char(letter)}"
  </button>
}
