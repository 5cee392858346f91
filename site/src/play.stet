// The house that's open, the game in it, and the moves that change that game. The rest of the
// page's state is in play/.
import router
import ./accident { Letter }
import ./advice
import ./game { Game }
import ./music_box
import ./panel { Cause, Panel }
import ./play/hints
import ./play/notice
import ./play/saves
import ./play/selection { first_peg }
import ./play/undo_history { Snapshot }
import ./progress { earns_star }
import ./refunds
import ./sign { Repair, Spot }
import ./street { HouseNumber, house_at }
import ./tune { tune_for }

pub var number: HouseNumber = number_in_address() else saves.progress.last_house
pub live house = house_at(@number)
pub live puzzle = @house.puzzle()
pub live visit = saves.progress.visit(@number)

pub var game = saved_game()
pub live is_lit = @game.sign.is_lit()

// These walls earn the star. Whether any walls ever have is `@visit.has_star()`.
pub live is_perfect = earns_star(@game.sign, @puzzle.par)

// Only `update_panel` changes it.
pub var panel = Panel.tray.after(:loading, @game.sign, false)

pub live message =
  notice.shown?.text else advice.for_game(@game, selection.spot, @puzzle.par, @visit.has_star())

// Every page test checks these after each event.
tested claim @game.solution == @puzzle.fresh_game.solution
tested claim (@panel == :tray) == not @is_lit

tested claim if @visit.is_removed {
  @game == @puzzle.fresh_game and not undo_history.can_undo and not undo_history.can_redo
}

// A win or a star that the page shows is on the lane too, however it came about.
tested claim if @is_lit {
  @visit.best is some(best) and best.repairs <= @game.sign.repair_count()
}

tested claim if @is_perfect { @visit.has_star() }

// A lit house offers its star just when the lane doesn't have it.
tested claim if @is_lit and notice.shown is none {
  @message.contains("For a star") != @visit.has_star()
}

fn number_in_address() -> HouseNumber? { HouseNumber.of(try router.query("house")?.to_int()) }

fn saved_game() -> Game { @puzzle.fresh_game.resumed(@visit.walls) }

fn load_game() {
  @game = saved_game()
  undo_history.clear()
  refunds.clear()
  selection.select(first_peg)
  update_panel(:loading)
}

pub fn open_house(chosen: HouseNumber) {
  if chosen != @number {
    @number = chosen
    hints.forget_steps()
    load_game()
  }

  saves.set_last_house(chosen)
  router.replace("?house={chosen}")
}

pub fn open_next_house() { open_house(HouseNumber.of(@number + 1) else 1) }

pub fn follow_other_tab() {
  if saved_game() != @game { load_game() }
}

// The walls may have been bare already, so they can't tell that this tab or another has removed it.
task start_afresh_on_removal {
  run while @visit.is_removed

  load_game()
}

// A new word list can light saved walls, or earn them a star, before any move is made.
task save_win_on_opening {
  run while @visit.lacks_win(@game.sign, @puzzle.par)

  saves.record_win_on_opening(@number, @game.sign, @puzzle.par)
}

pub fn update_panel(cause: Cause, is_first_star: Bool = false) {
  @panel = @panel.after(cause, @game.sign, is_first_star)
}

pub fn tap_peg(spot: Spot) {
  selection.select(spot)
  update_panel(:peg_tap)
}

pub fn type_letter(letter: Letter) { write(letter, :change) }

pub fn tap_letter(letter: Letter) { write(letter, :tray_letter(selection.spot)) }

fn write(letter: Letter, cause: Cause) {
  put(selection.spot, letter, cause)
  selection.move_on_after_letter()
}

pub fn erase() {
  spot = selection.spot_to_erase() else {
    notice.show(advice.nothing_to_erase)
    return
  }

  put(spot, none, :change)
}

fn put(spot: Spot, letter: Letter?, cause: Cause) {
  before = undo_history.snapshot()
  refunded = @game.put(spot, letter) catch refusal {
    notice.show(advice.explain_refusal(refusal))
    return
  }

  selection.select(spot)
  finish_move(before, refunded, cause)
}

pub fn start_over() {
  before = undo_history.snapshot()
  @game.start_over()
  selection.select(first_peg)
  finish_move(before, [], :change)
}

// Undo and Redo end here.
pub fn return_to(recorded: Game, selected: Spot) {
  @game = recorded
  selection.select(selected)
  after_change(:change)
}

fn finish_move(before: Snapshot, refunded: [Repair], cause: Cause) {
  undo_history.record(before, refunded)
  refunds.tell(refunded)
  music_box.play(tune_for(before.game.sign, @game.sign))
  after_change(cause)
}

// The panel comes last, since saving can bring in another tab's walls.
fn after_change(cause: Cause) {
  is_first_star = @is_perfect and not @visit.has_star()
  saves.record_move(@number, @game.sign, @puzzle.par)
  update_panel(cause, is_first_star)
}
