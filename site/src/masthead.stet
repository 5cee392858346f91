import icons { Icon }
import ./lane { Lane }
import ./play

pub view Masthead() {
  var shows_lane = false

  <header>
    <h1>"One Sign, " <em>"Five Decades"</em></h1>
    <p class="tagline">
      "One nursery wall, and a lifetime of small accidents. "
      "Leave a real word in every room, and the house lights up."
    </p>
    <nav>
      <button on.click={@shows_lane = true}><Icon name={icons.house}/>"Houses"</button>
      <span class="difficulty">"No. {play.number} · {play.house.difficulty.label}"</span>
    </nav>
  </header>
  if @shows_lane { <Lane on.close={@shows_lane = false}/> }
}
