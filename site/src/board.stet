// A service's options as tiles to select, and the buttons that report on them.
import ../../share/channels { Channel }
import ../../share/findings { Finding, SeenOption }
import ../../share/hours { Hours }
import ../../share/status { TaskStatus }
import ../../src/reports
import ./last_report { LastReport, UndoOffer }
import ./report_dialog { ReportDialog, ReportKind, is_mixed }
import ./status_parts { StandingBadge }
import ./tile { OptionTile, Tile, tiles_of }

pub view Board(all_tasks: [TaskStatus], hours: Hours) {
  var selected: List<Tile> = []
  live tiles = all_tasks.flat_map(tiles_of)
  live unconfirmed = @tiles.filter(tile => tile.status.condition() is :unconfirmed)

  <div class="stack">
    <div class="row" role="group" aria-label="Select">
      <span class="muted">"Select"</span>
      for channel in Channel.all {
        <button
          class="small"
          on.click={@selected = @tiles.filter(it => it.option.channel == channel)}
        >
          "All {channel.name}"
        </button>
      }
      if not @unconfirmed.is_empty() {
        <button class="small" on.click={@selected = @unconfirmed}>
          "{@unconfirmed.size} not confirmed"
        </button>
      }
    </div>
    for shown in all_tasks {
      <TaskTiles shown={shown} hours={hours} selected={edit @selected}/>
    }
    <ReportBar tiles={@tiles} hours={hours} selected={edit @selected}/>
  </div>
}

view TaskTiles(shown: TaskStatus, hours: Hours, edit selected: List<Tile>) {
  <article class="card task">
    <div class="row"><h2>{shown.title}</h2><StandingBadge standing={shown.standing()}/></div>
    if shown.steps.is_empty() { <p class="muted">"This task has no steps yet."</p> }
    for i, step in shown.steps {
      <div class="step">
        <h3>"{i + 1}. {step.title}"</h3>
        for option in step.options {
          <OptionTile tile={Tile(shown, step, option)} hours={hours} selected={edit @selected}/>
        }
      </div>
    }
  </article>
}

view ReportBar(tiles: [Tile], hours: Hours, edit selected: List<Tile>) {
  var dialog_kind: ReportKind? = none
  var refused: List<SeenOption> = []
  var last: LastReport? = none
  var is_sending = false
  live current = tiles.map(tile => tile.seen())
  live how_many = @selected.size.with_noun("option", "options")

  // After a refusal, whatever has changed has to be read and selected again. The news of what that
  // is may come later than the refusal. A new address doesn't hold up an outage that's being
  // written.
  live changed = @selected.filter(
    tile => @refused.has(tile.seen()) and not @current.any(it => {
      it == tile.seen()
        or (@dialog_kind == :outage
          and SeenOption { ..it, contact: tile.seen().contact } == tile.seen())
    })
  )

  task deselect_changed {
    restart on @changed

    outdated = @changed
    @selected.retain(tile => not outdated.has(tile))
  }

  fn report(recipients: [Tile], finding: Finding) {
    (sent, was_selected) = (recipients.map(tile => tile.seen()), @selected.map(tile => tile.seen()))
    @is_sending = true
    id = await Server.reports.send(sent, finding) catch refusal {
      @is_sending = false
      @refused = was_selected

      // It may have been saved, and then the one before it is no longer the last.
      if refusal.kind is :uncertain { @last = none }
      fail refusal
    }

    @is_sending = false
    @last = LastReport { id, finding, option_count: sent.size }

    // If an outage that wasn't ticked stayed selected, the next press would end it unasked.
    @selected.retain(tile => not was_selected.has(tile.seen()))
  }

  <div class="row report-bar" class.in-use={not @selected.is_empty() or @last is not none}>
    <UndoOffer last={edit @last} is_sending={@is_sending}/>
    outages = @selected.count(tile => tile.status.condition() is :broken)
    <p role="status">
      "{@how_many} selected"
      if outages > 0 { ", with {outages.with_noun("outage", "outages")}" }
    </p>
    if not @selected.is_empty() {
      <button class="link" on.click={@selected = []}>"Clear"</button>
    }
    <fieldset class="row end" disabled={@selected.is_empty()}>
      <button class="danger" on.click={@dialog_kind = :outage}>"Report outage"</button>
      <button
        class="primary"
        on.click={
          if is_mixed(@selected) {
            @dialog_kind = :working
          } else {
            await report(@selected, :working)
          }
        }
      >
        "Report working"
      </button>
    </fieldset>
  </div>
  if @dialog_kind is some(kind) {
    <ReportDialog
      kind={kind}
      tiles={tiles}
      hours={hours}
      selected={edit @selected}
      on.send={await report(value.0, value.1)}
      on.close={@dialog_kind = none}
    />
  }
}
