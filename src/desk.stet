// The one task that owns the wells. Every other task reaches them by `ask`, so requests take effect
// one at a time.
import server/config
import server/mailbox
import ./drawdown { Drawdown }
import ./journal
import ./reading { Reading }
import ./report
import ./site { Refusal, Site, WellId }
import ./well { Status }

const max_batch_size = 256  // This many requests can share one sync.

pub type Request =
  | register(WellId, Drawdown)
  | file(WellId, Reading)
  | status(WellId)
  | all_statuses
  | readings(WellId, skip: Size)

pub type Reply =
  | done
  | statuses(List<(WellId, Status)>)
  | readings(List<Reading>)
  | refused(Refusal)

pub shared port Desk = mailbox.Mailbox<Request, Reply>

pub fn ask(request: Request) -> Reply {
  // This only fails if the caller is canceled or the server is stopping.
  mailbox.call(Desk, request) catch _ { :refused(:unavailable) }
}

pub type Clerk { site: Site, announcements_due: List<(WellId, Reading)> = [] }

pub fn Clerk.new(take site: Site) -> Clerk { Clerk { site } }

// Answers requests until this task is canceled.
pub fn Clerk.serve(edit self) {
  mailbox.serve_batches(Desk, max_batch_size, requests => @answer_batch(requests))
}

// Nothing is acknowledged, shown or announced until it's on disk. Otherwise a power failure could
// undo a recovery, and the well would be announced again.
fn Clerk.answer_batch(edit self, requests: [Request]) -> List<Reply> {
  replies = requests.map(request => @answer(request) catch refusal { :refused(refusal) })
  if not journal.wait_until_saved() { return requests.map(_ => :refused(:unavailable)) }

  for (id, reading) in replace(edit @announcements_due, []) { report.announce(id, reading) }
  replies
}

fn Clerk.answer(edit self, request: Request) -> Reply fails Refusal {
  match request {
    :register(id, drawdown) => {
      @site.check_registration(id, drawdown)
      journal.append(:registered(id, drawdown))
      @site.register(id, drawdown)
      :done
    }
    :file(id, reading) => {
      if not @site.has_filed(id, reading) {
        @site.check_logger(id)
        if not config.has_memory_for_growth() { fail :out_of_memory }
        journal.append(:filed(id, reading))
      }

      filing = @site.file(id, reading)
      report.log_filing(id, reading, filing)
      if filing is :newest(_, true) { @announcements_due.push((id, reading)) }
      :done
    }
    :status(id) => :statuses([(id, @site.status(id))])
    :all_statuses => :statuses(@site.statuses())
    :readings(id, skip) => :readings(@site.readings(id, skip))
  }
}
