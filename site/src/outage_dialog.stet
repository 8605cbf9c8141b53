// Asks staff what to tell visitors about an outage.
import widgets/dialog
import ../../share/findings { Outage }
import ./board { Tile }

pub view OutageDialog(selected: [Tile], on.send: Outage, on.close) {
  // An update to an outage starts from what was said before.
  var earlier = shared_outage(selected)

  <dialog.Dialog aria-label="Report an outage" on.close={on.close()}>
    // allow(unchecked-edit): Each option is sent with its revision, which the server checks.
    <form on.submit={await on.send(form)}>
      <h2>"Report an outage"</h2>
      <ul class="affected">
        for i, tile in selected key i { <li>{tile.label}</li> }
      </ul>
      <label>
        "What's wrong? (optional)"
        <textarea name="note" value={@earlier?.note else ""} autofocus></textarea>
        <small>"Visitors will see this."</small>
      </label>
      <label>
        "Expected back (optional)"
        <input name="back_by" type="datetime-local" value={@earlier?.back_by}/>
        <small>"The outage lasts until someone reports that it's over."</small>
      </label>
      <footer>
        <button type="button" on.click={on.close()}>"Cancel"</button>
        <button class="primary">"Send report"</button>
      </footer>
    </form>
  </dialog.Dialog>
}

fn shared_outage(tiles: [Tile]) -> Outage? {
  first = try tiles.first()?.status.outage()
  if tiles.all(tile => tile.status.outage() == first) { first } else { none }
}
