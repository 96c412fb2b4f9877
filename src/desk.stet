// The one task that owns the wells. Every other task reaches them by `ask`, so requests take effect
// one at a time.
import tasks
import server/config
import server/mailbox
import ./drawdown { Drawdown }
import ./journal
import ./reading { Reading }
import ./report
import ./site { Refusal, Site, WellId }
import ./well { Status }

const max_batch_size = 256  // This many requests can share one sync.
const reminder_interval = 1s

// How long a shutdown goes on trying to save a recovery that hasn't been announced.
const shutdown_grace = 5s
const shutdown_retry_interval = 100ms

pub type Request =
  | register(WellId, Drawdown)
  | file(WellId, Reading)
  | status(WellId)
  | all_statuses
  | readings(WellId, skip: Size)
  | reminder  // asks nothing, but like any request it's followed by the announcements that are due

pub type Reply =
  | done
  | statuses(List<(WellId, Status)>)
  | readings(List<Reading>)
  | refused(Refusal)

pub shared port Desk = mailbox.Mailbox<Request, Reply>

pub fn ask(request: Request) -> Reply {
  // This only fails if the caller is canceled or the server is stopping.
  mailbox.call(Desk, request) catch _ { :refused(:unavailable) }
}

pub type Clerk { site: Site, announcements_due: List<(WellId, Reading)> = [] }

pub fn Clerk.new(take site: Site) -> Clerk { Clerk { site } }

// Answers requests until this task is canceled.
pub fn Clerk.serve(edit self) {
  tasks.cancel_when(
    () => mailbox.serve_batches(Desk, max_batch_size, requests => @answer_batch(requests)),
    remind_clerk,
  )

  // The next start announces nothing from the journal, so this is the last chance.
  tasks.uncanceled(shutdown_grace, () => {
    while not @announcements_due.is_empty() and not @announce_once_saved() {
      if tasks.sleep(shutdown_retry_interval) is not :woke { break }
    }
  })
}

// A slow or failing disk may save a recovery after its batch has given up, and no logger or
// operator need ever call again.
fn remind_clerk() {
  while tasks.sleep(reminder_interval) is :woke { _ = ask(:reminder) }
}

// Nothing is acknowledged, shown or announced until it's on disk. Otherwise a power failure could
// undo a recovery, and the well would be announced again.
fn Clerk.answer_batch(edit self, requests: [Request]) -> List<Reply> {
  replies = requests.map(request => @answer(request) catch refusal { :refused(refusal) })
  if @announce_once_saved() { replies } else { requests.map(_ => :refused(:unavailable)) }
}

// Returns whether every change so far is on disk. If not, the announcements stay due.
fn Clerk.announce_once_saved(edit self) -> Bool {
  if not journal.wait_until_saved() { return false }

  for (id, reading) in replace(edit @announcements_due, []) { report.announce(id, reading) }
  true
}

fn Clerk.answer(edit self, request: Request) -> Reply fails Refusal {
  match request {
    :register(id, drawdown) => {
      @site.check_registration(id, drawdown)
      journal.append(:registered(id, drawdown))
      @site.register(id, drawdown)
      :done
    }
    :file(id, reading) => {
      if not @site.has_filed(id, reading) {
        @site.check_logger(id)
        if not config.has_memory_for_growth() { fail :out_of_memory }
        journal.append(:filed(id, reading))
      }

      filing = @site.file(id, reading)
      report.log_filing(id, reading, filing)
      if filing is :newest(_, true) { @announcements_due.push((id, reading)) }
      :done
    }
    :status(id) => :statuses([(id, @site.status(id))])
    :all_statuses => :statuses(@site.statuses())
    :readings(id, skip) => :readings(@site.readings(id, skip))
    :reminder => :done
  }
}
