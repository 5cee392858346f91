// The nursery in one decade.
import icons { Icon }
import ./art/interior { Interior }
import ./decade { decade_of }
import ./play
import ./play/selection
import ./sign { Room, Spot }
import ./threads { Paint }
import ./wall { Peg, Wall }
import ./art/wooden_letter { WoodenLetter }

pub view Nursery(room: Room, wall: Wall, paints: [Paint]) {
  <section class="room" class.lit={wall.is_lit()} aria-label="The {decade_of(room).label}">
    <Interior decade={decade_of(room)} is_lit={wall.is_lit()}/>
    <h2>{decade_of(room).label}</h2>
    <div class="board">
      for index, peg in wall.pegs key index {
        <PegButton spot={Spot { room, peg: index }} peg={peg} paint={paints[index]}/>
      }
    </div>
    if wall.is_lit() {
      <p class="verdict"><Icon name={icons.check}/>"a word"</p>
    } else if wall.is_full() {
      <p class="verdict">"not listed"</p>
    }
  </section>
}

pub fn peg_id(spot: Spot) -> HtmlName { "peg-{spot.room}-{spot.peg}" }

view PegButton(spot: Spot, peg: Peg, paint: Paint) {
  live is_selected = selection.spot == spot

  // Other word games teach people to end a word with Enter, perhaps with Shift still held.
  fn keep_celebration(event: KeyEvent) {
    if event.key == "Enter" and @is_selected and play.panel == :celebration {
      event.prevent_default()
    }
  }

  <button
    id={peg_id(spot)}
    class="plain peg"
    style.--paint={paint.color}
    aria-label={describe(spot, peg)}
    aria-pressed={@is_selected}
    tabindex={if @is_selected { 0 } else { -1 }}
    on.click={play.tap_peg(spot)}
    on.keydown={keep_celebration(event)}
  >
    <svg viewBox="0 0 62 74" aria-hidden="true">
      if peg.letter() is some(letter) {
        // The key makes each new letter swing in.
        <g class="letter" key={letter}>
          <WoodenLetter letter={letter}/>
        </g>
      } else {
        <circle class="bare" cx="31" cy="37" r="7"/>
      }
    </svg>
    if peg.repair is not none and peg.found is some(was) {
      <span class="tag">"was {Char(was)}"</span>
    }
  </button>
}

fn describe(spot: Spot, peg: Peg) -> Text {
  place = "{decade_of(spot.room).label}, letter {spot.peg + 1}"
  found = peg.found else return "{place}: bare"
  repair = peg.repair else return "{place}: {Char(found)}"
  "{place}: {Char(repair)}, repaired from {Char(found)}"
}
