// Asks staff which outages a report is for, and what to tell visitors about a new one.
import widgets/dialog
import ../../share/findings { Finding, Outage }
import ../../share/hours { Hours }
import ./status_parts { Estimate, device_zone }
import ./tile { OptionTile, Tile }

pub table ReportKind | title: Str         | reselect: Str {
  outage             | "Report an outage" | "Select any newer report that yours should replace"
  working            | "Report working"   | "These have changed. Select any that are working"
}

pub view ReportDialog(
  kind: ReportKind,
  on_board: [Tile],
  hours: Hours,
  edit selected: List<Tile>,
  on.send: (List<Tile>, Finding),
  on.close,
) {
  // An update to an outage starts from what was said before.
  var earlier = shared_outage(@selected)

  var at_opening = @selected

  // A refusal deselects the options that have changed. The dialog covers the board, so they're read
  // and selected again here, and what's been typed is kept.
  live to_reselect = dropped_since(@at_opening, @selected, on_board)

  var ticked: List<Outage> = []
  live is_asking = is_mixed(@at_opening)
  live affected = recipients(@selected, @at_opening, @ticked)

  fn send_outage(outage: Outage) { await on.send((@affected, :broken(outage))) }

  <dialog.Dialog aria-label={kind.title} on.close={on.close()}>
    // allow(unchecked-edit): Each option is sent with its revision and stamp, which the server checks.
    <form
      on.submit={
        if kind is :outage { await send_outage(form) } else { await on.send((@affected, :working)) }
        on.close()
      }
    >
      <h2>{kind.title}</h2>
      if @is_asking {
        <OutageChoices tiles={@at_opening.filter(it => @selected.has(it))} ticked={edit @ticked}/>
        <p>"This report is for {@affected.size.with_noun("option", "options")}."</p>
      }
      <ul class="affected">
        for i, tile in @affected key i { <li>{tile.label}</li> }
      </ul>
      if not @to_reselect.is_empty() {
        <fieldset>
          <legend>{kind.reselect}</legend>
          for tile in @to_reselect key "{tile.option.step_id} {tile.option.channel.name}" {
            <div>
              <small>{tile.label}</small>
              <OptionTile tile={tile} hours={hours} selected={edit @selected}/>
            </div>
          }
        </fieldset>
      }
      if kind is :outage {
        <label>
          "What's wrong? (optional)"
          <textarea
            name="note"
            value={@earlier?.note else ""}
            autofocus={not @is_asking}
          ></textarea>
          <small>"Visitors will see this."</small>
        </label>
        <label>
          "Expected back, in {device_zone()} (optional)"
          <input name="back_by" type="datetime-local" value={@earlier?.back_by}/>
          <small>"The outage lasts until someone reports that it's over."</small>
        </label>
      }
      <footer>
        <button type="button" on.click={on.close()}>"Cancel"</button>
        <button class="primary" disabled={@is_asking and @affected.is_empty()}>
          "Send report"
        </button>
      </footer>
    </form>
  </dialog.Dialog>
}

view OutageChoices(tiles: [Tile], edit ticked: List<Outage>) {
  <fieldset>
    <legend>
      "Tick any outage that this report should end or replace. The others stay as they are."
    </legend>
    for outage in Set.of(tiles.filter_map(tile => tile.status.outage())) key outage {
      <div class="outage">
        <label>
          <input
            type="checkbox"
            checked={@ticked.has(outage)}
            on.change={
              if checked { @ticked.push(outage) } else { @ticked.retain(it => it != outage) }
            }
          />
          if outage.note.is_blank() { "An outage with no note" } else { {outage.note} }
        </label>
        if outage.back_by is some(back_by) { <Estimate back_by={back_by}/> }
        <ul>
          for i, tile in tiles key i {
            if tile.status.outage() == outage { <li>{tile.label}</li> }
          }
        </ul>
      </div>
    }
  </fieldset>
}

// Whether some of them have an outage that others don't share.
pub fn is_mixed(tiles: [Tile]) -> Bool {
  claim result == any a in tiles {
    any b in tiles { a.status.outage() != b.status.outage() }
  }

  tiles.any(tile => tile.status.outage() != tiles[0].status.outage())
}

// This goes by what was selected when the dialog opened, since a refusal may leave only an outage
// that wasn't ticked. Any other tile has been chosen by itself in the dialog.
fn recipients(selected: [Tile], at_opening: [Tile], ticked: [Outage]) -> List<Tile> {
  claim every tile in result { selected.has(tile) }
  claim every tile in selected {
    is_unchosen = tile.status.outage() is some(outage)
      and not ticked.has(outage)
      and at_opening.has(tile)
      and any other in at_opening { other.status.outage() != outage }
    result.has(tile) != is_unchosen
  }

  if not is_mixed(at_opening) { return selected }
  selected.filter(tile => {
    outage = tile.status.outage() else return true
    ticked.has(outage) or not at_opening.has(tile)
  })
}

// The options whose tiles have left the selection, as the board has them now.
fn dropped_since(at_opening: [Tile], selected: [Tile], on_board: [Tile]) -> List<Tile> {
  dropped = at_opening.filter(tile => not selected.has(tile))
  on_board.filter(tile => dropped.any(it => it.is_same_option(tile)))
}

fn shared_outage(tiles: [Tile]) -> Outage? {
  if is_mixed(tiles) { none } else { tiles.first()?.status.outage() }
}
