// A service's options as tiles to select, and the reports that are sent on them.
import ../../share/channels { Channel }
import ../../share/findings { Finding }
import ../../share/hours { Hours }
import ../../share/status { TaskStatus }
import ../../src/reports
import ./last_report { LastReport, Outbox }
import ./report_bar { ReportBar }
import ./report_dialog { ReportDialog, ReportKind, is_mixed }
import ./selection { Selection }
import ./status_parts { StandingBadge }
import ./tile { OptionTile, Tile, tiles_of }

pub view Board(all_tasks: [TaskStatus], hours: Hours) {
  var selected = Selection()
  var outbox = Outbox {}
  var open_dialog: ReportKind? = none
  live tiles = all_tasks.flat_map(tiles_of)
  live outdated = @selected.outdated(@tiles, is_writing_outage: @open_dialog == :outage)

  task deselect_outdated {
    restart on @outdated

    leaving = @outdated
    @selected.tiles.retain(tile => not leaving.has(tile))
  }

  fn send(recipients: [Tile], finding: Finding) {
    (options, snapshot) = (recipients.map(tile => tile.seen()), @selected.snapshot())
    @outbox.is_sending = true
    id = await Server.reports.send(options, finding) catch refusal {
      @outbox.report_was_refused(refusal)
      @selected.report_was_refused(snapshot)
      fail refusal
    }

    @outbox.report_was_saved(LastReport { id, finding, option_count: options.size })
    @selected.report_was_saved(snapshot)
  }

  // There's only something to ask if the tiles don't all share an outage.
  fn report_working() {
    if is_mixed(@selected.tiles) {
      @open_dialog = :working
    } else {
      await send(@selected.tiles, :working)
    }
  }

  <div class="stack">
    <SelectButtons tiles={@tiles} selected={edit @selected.tiles}/>
    for shown in all_tasks {
      <TaskTiles shown={shown} hours={hours} selected={edit @selected.tiles}/>
    }
    <ReportBar
      selected={edit @selected.tiles}
      outbox={edit @outbox}
      on.outage={@open_dialog = :outage}
      on.working={await report_working()}
    />
    if @open_dialog is some(kind) {
      <ReportDialog
        kind={kind}
        on_board={@tiles}
        hours={hours}
        selected={edit @selected.tiles}
        on.send={await send(value.0, value.1)}
        on.close={@open_dialog = none}
      />
    }
  </div>
}

view SelectButtons(tiles: [Tile], edit selected: List<Tile>) {
  live unconfirmed = tiles.filter(tile => tile.status.condition() is :unconfirmed)

  <div class="row" role="group" aria-label="Select">
    <span class="muted">"Select"</span>
    for channel in Channel.all {
      <button class="small" on.click={@selected = tiles.filter(it => it.option.channel == channel)}>
        "All {channel.name}"
      </button>
    }
    if not @unconfirmed.is_empty() {
      <button class="small" on.click={@selected = @unconfirmed}>
        "{@unconfirmed.size} not confirmed"
      </button>
    }
  </div>
}

view TaskTiles(shown: TaskStatus, hours: Hours, edit selected: List<Tile>) {
  <article class="card task">
    <div class="row"><h2>{shown.title}</h2><StandingBadge standing={shown.standing()}/></div>
    if shown.steps.is_empty() { <p class="muted">"This task has no steps yet."</p> }
    for i, step in shown.steps {
      <div class="step">
        <h3>"{i + 1}. {step.title}"</h3>
        for option in step.options {
          <OptionTile tile={Tile(shown, step, option)} hours={hours} selected={edit @selected}/>
        }
      </div>
    }
  </article>
}
