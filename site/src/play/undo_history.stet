// Undo and Redo.
import extra/undo { History }
import ../game { Game }
import ../play
import ../refunds
import ../sign { Repair, Spot }
import ./selection

// Undo brings back the selection too, so that typing goes on from where it was.
pub type Snapshot { pub readonly game: Game, selected: Spot, last_refunds: List<Repair> }

var snapshots = History<Snapshot>.new()

// What the move that led to this game refunded, for Undo to withdraw and Redo to tell again.
var last_refunds: List<Repair> = []

pub live can_undo = @snapshots.can_undo()
pub live can_redo = @snapshots.can_redo()

pub fn snapshot() -> Snapshot {
  Snapshot { game: play.game, selected: selection.spot, last_refunds: @last_refunds }
}

// A move that has left the game as it was isn't one to undo.
pub fn record(before: Snapshot, refunded: [Repair]) {
  if play.game == before.game { return }
  @snapshots.record(before)
  @last_refunds = refunded
}

pub fn clear() { @snapshots.clear() }

pub fn undo() {
  var wanted = snapshot()
  if not @snapshots.undo(edit wanted) { return }
  refunds.withdraw_latest(@last_refunds.size)
  restore(wanted)
}

pub fn redo() {
  var wanted = snapshot()
  if not @snapshots.redo(edit wanted) { return }
  refunds.tell(wanted.last_refunds)
  restore(wanted)
}

fn restore(wanted: Snapshot) {
  @last_refunds = wanted.last_refunds
  play.return_to(wanted.game, wanted.selected)
}
