// What was last reported from this desk, with the button that undoes it.
import calls { CallError }
import widgets/toasts
import ../../share/findings { Finding }
import ../../src/undo

pub data LastReport { id: Text, finding: Finding, option_count: Int }

fn LastReport.options(self) -> Text { @option_count.with_noun("option", "options") }

pub data Outbox { last: LastReport? = none, is_sending: Bool = false }

pub fn Outbox.report_was_saved(edit self, report: LastReport) {
  @is_sending = false
  @last = report
}

pub fn Outbox.report_was_refused(edit self, refusal: CallError) {
  @is_sending = false

  // It may have been saved, and then the one before it is no longer the last.
  if refusal.kind is :uncertain { @last = none }
}

// While another report is on its way, Undo would seem to be for that one, so it's disabled.
pub view UndoOffer(edit outbox: Outbox) {
  // A browser may set the page aside when it's left, and wake it at Back.
  task forget_on_leaving {
    loop {
      await Window.wait_for(["pagehide"])
      @outbox.last = none
    }
  }

  fn take_back(report: LastReport) {
    await Server.undo.report(report.id)
    toasts.show("Undid your report on {report.options()}.", kind: :success)
    if @outbox.last?.id == report.id { @outbox.last = none }
  }

  <div class="undo-offer" role="status">
    if @outbox.last is some(report) {
      <div class="last-report">
        <p>
          match report.finding {
            :working => "You reported {report.options()} as working."
            :broken(outage) => {
              "You reported an outage on {report.options()}."
              if not outage.note.is_blank() { " " <small>{outage.note}</small> }
            }
          }
        </p>
        <button disabled={@outbox.is_sending} on.click={await take_back(report)}>"Undo"</button>
      </div>
    }
  </div>
}
