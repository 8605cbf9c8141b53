// Asks staff what to tell visitors about an outage.
import widgets/dialog
import ../../share/findings { Outage }
import ./board { OptionTile, Tile }

pub view OutageDialog(tiles: [Tile], edit selected: List<Tile>, on.send: Outage, on.close) {
  // An update to an outage starts from what was said before.
  var earlier = shared_outage(@selected)

  // A refusal deselects the options that have a newer report. The dialog covers the board, so
  // they're read and selected again here, and what's been typed is kept.
  var first_selected = @selected
  live deselected = @first_selected.filter(tile => not @selected.has(tile))
  live overtaken = tiles.filter(tile => @deselected.any(it => it.is_same_option(tile)))

  <dialog.Dialog aria-label="Report an outage" on.close={on.close()}>
    // allow(unchecked-edit): Each option is sent with its revision, which the server checks.
    <form
      on.submit={
        await on.send(form)
        on.close()
      }
    >
      <h2>"Report an outage"</h2>
      <ul class="affected">
        for i, tile in @selected key i { <li>{tile.label}</li> }
      </ul>
      if not @overtaken.is_empty() {
        <fieldset>
          <legend>"Select any newer report that yours should replace"</legend>
          for tile in @overtaken key "{tile.seen.step_id} {tile.seen.channel.name}" {
            <div>
              <small>{tile.label}</small>
              <OptionTile tile={tile} selected={edit @selected}/>
            </div>
          }
        </fieldset>
      }
      <label>
        "What's wrong? (optional)"
        <textarea name="note" value={@earlier?.note else ""} autofocus></textarea>
        <small>"Visitors will see this."</small>
      </label>
      <label>
        "Expected back (optional)"
        <input name="back_by" type="datetime-local" value={@earlier?.back_by}/>
        <small>"The outage lasts until someone reports that it's over."</small>
      </label>
      <footer>
        <button type="button" on.click={on.close()}>"Cancel"</button>
        <button class="primary">"Send report"</button>
      </footer>
    </form>
  </dialog.Dialog>
}

fn shared_outage(tiles: [Tile]) -> Outage? {
  first = try tiles.first()?.status.outage()
  if tiles.all(tile => tile.status.outage() == first) { first } else { none }
}
