// What takes the place of the letter tray when the house lights up.
import browser
import icons { Icon }
import widgets/toasts
import ./advice
import ./controls { StarLabel }
import ./play

pub view Celebration() {
  <div class="celebration">
    <h2 class.silver={play.is_perfect and play.visit.star() is some(:silver)}>
      if play.is_perfect { "★ A perfect house! ★" } else { "Every light is on!" }
    </h2>
    if play.visit.star() is some(star) { <StarLabel star={star}/> }
    <p class="chain">{play.game.sign.texts().join(" › ")}</p>
    <div class="buttons">
      <button on.click={play.start_over()}>"Play again"</button>
      <button on.click={share()}>"Share"</button>
      <button class="primary" on.click={play.open_next_house()}>
        "Next house"<Icon name={icons.arrow_right}/>
      </button>
    </div>
  </div>
}

// The words are left out, so as not to spoil the house for a friend.
action share() {
  skip if running

  link = "{window.location.origin}{window.location.pathname}?house={play.number}"
  repairs = advice.count_repairs(play.game.sign.repair_count())
  hints = advice.count_hints(play.visit.hints)
  if await Clipboard.write("I lit {play.house.name} with {repairs} and {hints}. Can you? {link}") {
    toasts.show("Copied a link to this house.", kind: :success)
  } else {
    toasts.show("This browser wouldn't copy the link, which is {link}", kind: :error)
  }
}
