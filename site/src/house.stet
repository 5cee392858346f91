// The house, cut open, with the oldest room at the top.
import ./play
import ./room { Nursery }
import ./threads { paints }

const ripple_ms_per_room = 110

pub view House() {
  live sign = play.game.sign
  live wall_paints = paints(@sign.history)

  <div class="house">
    <div class="floors">
      for room, wall in @sign.walls key room {
        <div style.--ripple="{max(room - play.selected.room, 0) * ripple_ms_per_room}ms">
          <Nursery room={room} wall={wall} paints={@wall_paints[room]}/>
        </div>
      }
    </div>
  </div>
}
