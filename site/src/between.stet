// The years between two rooms: an accident, and a thread that shows where each letter goes.
import ./accident { Accident }
import ./sign { Room }
import ./story
import ./threads { Paint, Thread, peg_x, threads }
import ./wall { Wall }
import ./art/wooden_letter { WoodenLetter }

// `room` and `wall` are the earlier ones. The piece whose paint is `traced` is highlighted.
pub view Between(
  room: Room,
  wall: Wall,
  accident: Accident,
  above: [Paint],
  below: [Paint],
  traced: Paint,
) {
  <div class="between">
    <p class="cause">{story.cause(room, accident)}</p>
    <svg viewBox="-170 0 340 40" aria-hidden="true">
      for thread in threads(accident, above) {
        <path
          class="thread"
          class.traced={thread.paint == traced}
          style.--paint={thread.paint.color}
          d={curve(thread)}
        />
      }
      match accident {
        :fall(peg) => <Fall wall={wall} peg={peg} paint={above[peg]}/>
        :add_s(peg) => <Addition x={peg_x(peg, below.size)} paint={below[peg]}/>
        :swap(_, _) => {}
      }
    </svg>
    <p class="effect">{story.effect(accident)}</p>
  </div>
}

// A thread reaches beyond this drawing, to the boards in the rooms above and below.
fn curve(thread: Thread) -> Text {
  from = thread.from_x
  to = thread.to_x else return "M{from} -22V2"
  "M{from} -22V-4C{from} 22 {to} 18 {to} 44V48"
}

view Fall(wall: Wall, peg: Size, paint: Paint) {
  <g transform="translate({peg_x(peg, wall.pegs.size)} 22)" style.--paint={paint.color}>
    if wall.pegs[peg].letter() is some(letter) {
      <g class="fallen" key={letter}>
        <g transform="scale(0.42) translate(-30 -36)"><WoodenLetter letter={letter}/></g>
      </g>
    } else {
      <path class="mark" d="M-5 -10 5 0M5 -10 -5 0"/>
    }
  </g>
}

view Addition(x: Int, paint: Paint) {
  <g class="addition" transform="translate({x} 19)" style.--paint={paint.color}>
    <path class="mark" d="M0 11V29M-5 0H5M0 -5V5"/>
    <circle class="mark" r="11"/>
  </g>
}
