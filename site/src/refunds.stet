// Tells of the latest refunds, on a line that's kept for them so that it's never in the way.
import ./advice
import ./sign { Repair }

var told: List<Repair> = []

pub fn tell(refunded: [Repair]) {
  if refunded.is_empty() { return }
  @told.extend(refunded)
  clear_later()
}

// Each refund restarts the wait, so those of a word that's typed quickly add up.
action clear_later() {
  restart if running

  await sleep(5s)
  clear()
}

// Undo has put these repairs back. Their notice may have gone already.
pub fn withdraw_latest(count: Size) { @told.truncate(max(@told.size - count, 0)) }

pub fn clear() { @told.clear() }

pub view RefundNotice() {
  <div class="refunds" aria-live="polite">
    if not @told.is_empty() {
      // The key makes it flash when the count changes.
      <p key={@told.size}>{advice.explain_refunds(@told)}</p>
    }
  </div>
}
