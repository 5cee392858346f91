// The state of the page, and everything that the player can do to it.
import router
import extra/undo { History }
import ./accident { Letter }
import ./advice
import ./bulb { Bulb, Topic, topic_of }
import ./cursor { Direction, moved }
import ./game { Game }
import ./hint { hint_for }
import ./music_box
import ./panel { Cause, Panel }
import ./play/saves
import ./progress { earns_star }
import ./refunds
import ./sign { Repair, Spot }
import ./street { HouseNumber, house_at }
import ./tune { tune_for }

const first_peg = Spot { room: 0, peg: 0 }

// Undo brings back the selection too, so that typing goes on from where it was.
data Snapshot { game: Game, selected: Spot, last_refunds: List<Repair> }

// It has a topic if it's a hint.
pub data Notice { text: Text, topic: Topic? = none }

pub var number: HouseNumber = number_in_address() else saves.progress.last_house
pub live house = house_at(@number)
pub live puzzle = @house.puzzle()
pub live visit = saves.progress.visit(@number)

pub var game = saved_game()
pub var selected = first_peg
var steps = History<Snapshot>.new()
var bulb = Bulb()

// What the move that led to this game refunded, for Undo to withdraw and Redo to tell again.
var last_refunds: List<Repair> = []

// The last thing done was to put a letter on the first wall's last peg.
var has_just_wrapped = false

// Only `update_panel` changes it.
pub var panel = Panel.tray.after(:loading, @game.sign, false)

// It's shown in place of the usual advice, until the player's next move.
pub var notice: Notice? = none

pub live message =
  @notice?.text else advice.next_step(@game, @selected, @puzzle.par, @visit.has_star())

pub live is_lit = @game.sign.is_lit()
pub live has_star = earns_star(@game.sign, @puzzle.par)
pub live has_hint = not (@is_lit and @visit.has_star())
pub live can_undo = @steps.can_undo()
pub live can_redo = @steps.can_redo()

// Every page test checks these after each event.
tested claim @game.solution == @puzzle.fresh_game.solution
tested claim @selected.peg < @game.sign.walls[@selected.room].pegs.size
tested claim (@panel == :tray) == not @is_lit

tested claim if @visit.is_removed {
  @game == @puzzle.fresh_game and not @can_undo and not @can_redo
}

// A win or a star that the page shows is on the lane too, however it came about.
tested claim if @is_lit {
  @visit.best is some(best) and best.repairs <= @game.sign.repair_count()
}

tested claim if @has_star { @visit.has_star() }

// A lit house offers its star just when the lane doesn't have it.
tested claim if @is_lit and @notice is none { @message.contains("For a star") != @visit.has_star() }

fn number_in_address() -> HouseNumber? { HouseNumber.of(try router.query("house")?.to_int()) }

fn saved_game() -> Game { @puzzle.fresh_game.resumed(@visit.walls) }

fn load_game() {
  @game = saved_game()
  @steps.clear()
  refunds.clear()
  update_panel(:loading)
  select(first_peg)
}

pub fn open_house(chosen: HouseNumber) {
  if chosen != @number {
    @number = chosen
    @bulb = Bulb()
    load_game()
  }

  saves.set_last_house(chosen)
  router.replace("?house={chosen}")
}

pub fn open_next_house() { open_house(HouseNumber.of(@number + 1) else 1) }

// The walls may have been bare already, so they can't tell that this tab or another has removed it.
task start_afresh_on_removal {
  run while @visit.is_removed

  load_game()
}

pub fn follow_other_tab() {
  if saved_game() != @game { load_game() }
}

fn select(spot: Spot) {
  @selected = spot
  @has_just_wrapped = false
  @notice = none
}

pub fn tap_peg(spot: Spot) {
  select(spot)
  update_panel(:peg_tap)
}

pub fn update_panel(cause: Cause, is_first_star: Bool = false) {
  @panel = @panel.after(cause, @game.sign, is_first_star)
}

pub fn move(direction: Direction) { select(neighbor(direction)) }

fn neighbor(direction: Direction) -> Spot {
  moved(@selected, direction, @game.sign.history.sizes())
}

fn last_peg() -> Spot { Spot { room: 0, peg: @game.sign.history.size - 1 } }

pub fn type_letter(letter: Letter) { write(letter, :change) }

pub fn tap_letter(letter: Letter) { write(letter, :tray_letter(@selected)) }

// The selection goes round the first wall, so that one word can be typed over another. In a later
// room it stays put, so that several letters can be tried on one peg.
fn write(letter: Letter, cause: Cause) {
  put(@selected, letter, cause)
  if @selected == last_peg() {
    select(first_peg)
    @has_just_wrapped = true
  } else if @selected.room == 0 {
    move(:right)
  }
}

pub fn erase() {
  if @has_just_wrapped {
    put(last_peg(), none, :change)
    return
  }

  peg = @game.sign.peg(@selected)
  if @selected.room > 0 and peg.repair is none {
    @notice = Notice { text: advice.nothing_to_erase }
    return
  }

  put(if peg.found is none { neighbor(:left) } else { @selected }, none, :change)
}

fn put(spot: Spot, letter: Letter?, cause: Cause) {
  before = snapshot()
  refunded = @game.put(spot, letter) catch refusal {
    @notice = Notice { text: advice.explain_refusal(refusal) }
    return
  }

  select(spot)
  end_step(before, refunded, cause)
}

pub fn ask_for_hint() {
  aim = @visit.aim()
  hint = hint_for(@game.sign, @puzzle.example(aim), @puzzle.routes) else return
  topic = topic_of(hint, @game.sign)
  is_showing = @notice is some(shown) and shown.topic == topic
  is_new = @bulb.press(topic, is_showing)
  select(hint.spot())
  update_panel(:hint)
  @notice = Notice { text: advice.explain_hint(hint, @bulb.step(topic), aim, @game), topic }

  // This comes last, since saving can bring in another tab's walls, which take the hint away.
  saves.record_hint(@number, is_new)
}

pub fn start_over() {
  before = snapshot()
  @game.start_over()
  end_step(before, [], :change)
  select(first_peg)
}

fn snapshot() -> Snapshot {
  Snapshot { game: @game, selected: @selected, last_refunds: @last_refunds }
}

fn end_step(before: Snapshot, refunded: [Repair], cause: Cause) {
  if @game != before.game {
    @steps.record(before)
    @last_refunds = refunded
  }

  refunds.tell(refunded)
  music_box.play(tune_for(before.game.sign, @game.sign))
  after_change(cause)
}

pub fn undo() {
  var step = snapshot()
  if not @steps.undo(edit step) { return }
  refunds.withdraw_latest(@last_refunds.size)
  restore(step)
}

pub fn redo() {
  var step = snapshot()
  if not @steps.redo(edit step) { return }
  refunds.tell(step.last_refunds)
  restore(step)
}

fn restore(step: Snapshot) {
  @game = step.game
  @last_refunds = step.last_refunds
  select(step.selected)
  after_change(:change)
}

// The panel comes last, since saving can bring in another tab's walls.
fn after_change(cause: Cause) {
  @notice = none
  is_first_star = @has_star and not @visit.has_star()
  saves.record_move(@number, @game.sign, @puzzle.par)
  update_panel(cause, is_first_star)
}

// A new word list can light saved walls, or earn them a star, before any move is made.
task save_win_on_opening {
  run while @visit.lacks_win(@game.sign, @puzzle.par)

  saves.record_win_on_opening(@number, @game.sign, @puzzle.par)
}
