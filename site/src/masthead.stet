import icons { Icon }
import ./controls { Tool }
import ./help { Help }
import ./lane { Lane }
import ./music_box
import ./play

pub view Masthead() {
  var shows_lane = false
  var shows_help = false

  <header>
    <h1>"One Sign, " <em>"Five Decades"</em></h1>
    <p class="tagline">
      "One nursery wall, and a lifetime of small accidents. "
      "Leave a real word in every room, and the house lights up."
    </p>
    <nav>
      <button aria-label="Houses" on.click={@shows_lane = true}>
        <Icon name={icons.house}/><span class="label">"Houses"</span>
      </button>
      <span class="difficulty">"No. {play.number} · {play.house.difficulty.label}"</span>
      <Tool
        label={if music_box.is_muted { "Unmute" } else { "Mute" }}
        icon={if music_box.is_muted { icons.volume_x } else { icons.volume_2 }}
        on.click={music_box.toggle()}
      />
      <Tool label="How to play" icon={icons.circle_question_mark} on.click={@shows_help = true}/>
    </nav>
  </header>
  if @shows_help { <Help on.close={@shows_help = false}/> }
  if @shows_lane { <Lane on.close={@shows_lane = false}/> }
}
