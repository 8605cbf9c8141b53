// The tiles that staff have selected, and which of them stay selected once a report is answered.
import ../../share/findings { SeenOption }
import ./tile { Tile }

// `to_recheck` has what was selected when the last report to be refused was sent.
pub type Selection { pub tiles: List<Tile> = [], to_recheck: List<SeenOption> = [] }

pub fn Selection.new() -> Selection { Selection {} }

// Staff can go on selecting while a report is on its way, so take this as it's sent.
pub fn Selection.snapshot(self) -> List<SeenOption> { @tiles.map(tile => tile.seen()) }

// This deselects even those that the report left out. If an outage that wasn't ticked stayed
// selected, the next press would end it unasked.
pub fn Selection.report_was_saved(edit self, snapshot: [SeenOption]) {
  @tiles.retain(tile => not snapshot.has(tile.seen()))
}

pub fn Selection.report_was_refused(edit self, take snapshot: List<SeenOption>) {
  @to_recheck = snapshot
}

// After a refusal, whatever has changed has to be read and selected again. The news of what that is
// may come later than the refusal, so ask this whenever the board's tiles change.
pub fn Selection.outdated(self, on_board: [Tile], is_writing_outage: Bool) -> List<Tile> {
  @tiles.filter(tile => {
    @to_recheck.has(tile.seen())
      and not on_board.any(now => can_stand_for(tile, now, is_writing_outage))
  })
}

// An outage counts for any address or number, so a new one doesn't hold up one that's being
// written.
fn can_stand_for(selected: Tile, now: Tile, is_writing_outage: Bool) -> Bool {
  selected.is_same_option(now)
    and selected.status.revision == now.status.revision
    and selected.status.stamp == now.status.stamp
    and (is_writing_outage or selected.status.offer.contact == now.status.offer.contact)
}
