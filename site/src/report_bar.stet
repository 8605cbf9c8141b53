// The bar below the tiles, with how many are selected and the buttons that report on them.
import ./last_report { Outbox, UndoOffer }
import ./tile { Tile }

pub view ReportBar(edit selected: List<Tile>, edit outbox: Outbox, on.outage, on.working) {
  <div class="row report-bar" class.in-use={not @selected.is_empty() or @outbox.last is not none}>
    <UndoOffer outbox={edit @outbox}/>
    outages = @selected.count(tile => tile.status.condition() is :broken)
    <p role="status">
      "{@selected.size.with_noun("option", "options")} selected"
      if outages > 0 { ", with {outages.with_noun("outage", "outages")}" }
    </p>
    if not @selected.is_empty() {
      <button class="link" on.click={@selected = []}>"Clear"</button>
    }
    <fieldset class="row end" disabled={@selected.is_empty()}>
      <button class="danger" on.click={on.outage()}>"Report outage"</button>
      <button class="primary" on.click={await on.working()}>"Report working"</button>
    </fieldset>
  </div>
}
