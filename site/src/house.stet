// The house, cut open, with the oldest room at the top.
import ./art/roof { Roof }
import ./between { Between }
import ./play
import ./play/selection
import ./room { Nursery }
import ./threads { paints }

const ripple_ms_per_room = 110

pub view House() {
  live sign = play.game.sign
  live wall_paints = paints(@sign.history)
  live traced = @wall_paints[selection.spot.room][selection.spot.peg]

  <div class="house" class.lit={play.is_lit}>
    <Roof name={play.house.name} number={play.number} is_lit={play.is_lit}/>
    <div class="floors">
      for room, wall in @sign.walls key room {
        <div
          class="floor"
          style.--ripple="{max(room - selection.spot.room, 0) * ripple_ms_per_room}ms"
        >
          <Nursery room={room} wall={wall} paints={@wall_paints[room]}/>
          if @sign.history.accidents.get(room) is some(accident) {
            <Between
              room={room}
              wall={wall}
              accident={accident}
              above={@wall_paints[room]}
              below={@wall_paints[room + 1]}
              traced={@traced}
            />
          }
        </div>
      }
    </div>
  </div>
}
