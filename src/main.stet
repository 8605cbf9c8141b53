// Starts the server, which embeds the built page. Its settings are HOST, PORT, HOSTS, DATA,
// STET_BEHIND_PROXY, TIME_ZONE, ADMIN_EMAIL, ADMIN_PASSWORD and those in mail_settings.stet.

import cores
import settings
import settings { Given }
import system
import server/backend
import server/built_page
import server/compression
import server/config
import server/earlier_pages
import server/http
import server/private_rows
import server/saved_state
import ./access
import ./people
import ./privacy  // so that its claims are proved
import ./reports
import ./routes
import ./sample
import ./site_clock
import ./state { database }
import ./undo
import ./upgrade
import ./verdicts  // so that its lemmas are proved

// Nothing else can read who made a report.
claim never uses private_rows.read_as except [access.own_history, access.own_undo_record]

// Every report goes through the checks in reports.save or undo.report. A mutation that looked up
// the latest revision for itself would pass the store's rules, and could still end an outage from
// an old screen.
claim never uses state.State.put_report except [reports.save, undo.report]
claim never uses reports.save except [reports.send, sample.load]

// Nothing can make up a report to undo.
claim never uses state.State.add_undo_record except [reports.send]

// A screen that goes over these is left to the page's script, so it's blank without JavaScript. The
// usual ones would let a single long task do that to the list.
const render_limits = http.RenderLimits { time_limit: 5s, max_added_bytes: 32_000_000 }

fn main() {
  system.private_file_modes()  // so that this machine's other users can't read what it saves
  host = settings.host("HOST") else "127.0.0.1"
  port = settings.port("PORT") else 8080
  routes.config().validate(host)  // so that a bad setting stops it before it upgrades the data
  zone = site_clock.zone_from_settings()
  var page = built_page.load()
  with Given = settings.give(zone), saved_state.Store = database.open(state.store_options) {
    // After a deploy, a returning visitor then downloads only what has changed in the scripts.
    earlier_pages.remember(edit page, database.upload_folder().path)
    upgrade.run()
    people.add_first_editor()

    // Up to four cores serve requests. They share what's provided above, and each has its own
    // copy of anything that's created inside this call (stet doc SERVICE.cores).
    cores.each(config.core_count(port), _ => {
      http.serve(
        host,
        port,
        routes.config(),
        routes.identify,
        backend.error_response,
        store: database.upkeep(),
        router => {
          routes.add(edit router)

          router.public_page("GET /*", page, limits: render_limits)
          router.health("/healthz", () => true)
        },
        order: compression.Gzipped(),
      )
    })
  }
}
