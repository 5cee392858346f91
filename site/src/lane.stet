// The street, where the player chooses a house and sees which ones are lit.
import icons { Icon }
import locale
import time
import ./advice
import ./play
import ./play/saves
import ./progress { Visit, is_removable }
import ./street { HouseNumber, house_at, house_of_the_day, last_number, numbered_house }
import ./controls { StarLabel, TitledDialog }

pub view Lane(on.close) {
  fn go_to(number: HouseNumber) {
    play.open_house(number)
    on.close()
  }

  // The focus goes to the house that takes its place, or else to the last.
  fn remove(number: HouseNumber) {
    place = saves.progress.lane().find(number) else return
    saves.remove_house(number)
    remaining = saves.progress.lane()
    Window.focus(plot_id(remaining[min(place, remaining.size - 1)]))
  }

  <TitledDialog class="lane" heading="Memory Lane" on.close={on.close()}>
    <p>
      "Every house has its own accidents. Match the game's best number of repairs to earn its star."
    </p>
    <div class="row">
      <button on.click={go_to(house_of_the_day(today()))}>
        <Icon name={icons.calendar}/>"Today's house"
      </button>
      <button on.click={go_to(numbered_house(Random.below(last_number)))}>
        <Icon name={icons.dices}/>"Any house"
      </button>
    </div>
    <div class="plots">
      for number in saves.progress.lane() {
        visit = saves.progress.visit(number)
        if is_removable(number) {
          <div class="far-plot">
            <Plot number={number} visit={visit} on.choose={go_to(number)}/>
            <button class="ghost remove" aria-label="Remove No. {number}" on.click={remove(number)}>
              "Remove"
            </button>
          </div>
        } else {
          <Plot number={number} visit={visit} on.choose={go_to(number)}/>
        }
      }
    </div>
  </TitledDialog>
}

fn today() -> time.Date {
  locale.local_date(Clock.now()) else panic("the clock has no date")
}

fn plot_id(number: HouseNumber) -> HtmlName { "house-{number}" }

view Plot(number: HouseNumber, visit: Visit, on.choose) {
  live house = house_at(number)

  <button
    id={plot_id(number)}
    class="plain plot"
    class.lit={visit.best is not none}
    aria-current={if number == play.number { "true" }}
    on.click={on.choose()}
  >
    <svg viewBox="0 0 80 72" aria-hidden="true">
      <path class="walls" d="M12 30H68V72H12ZM54 8H62V24H54Z"/>
      <path class="tiles" d="M3 32 40 3 77 32Z"/>
      <path
        class="windows"
        d="M18 37h10v12h-10ZM35 37h10v12h-10ZM52 37h10v12h-10ZM18 55h10v12h-10ZM52 55h10v12h-10Z"
      />
      <path d="M34 72V60A6 6 0 0 1 46 60V72Z" fill="#0008"/>
      <text x="40" y="28">"{number}"</text>
    </svg>
    <strong>{@house.name}</strong>
    if visit.star() is some(star) {
      <span class="star"><StarLabel star={star}/></span>
    }
    <small>
      if visit.best is some(win) { {win.words.join(" ")} } else { {@house.difficulty.label} }
    </small>
    if visit.hints > 0 {
      <span class="hints">{advice.count_hints(visit.hints)}</span>
    }
  </button>
}
