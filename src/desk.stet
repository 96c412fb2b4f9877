// The one task that owns the wells. Every other task reaches them by `ask`, so requests take effect
// one at a time.
import server/config
import server/mailbox
import ./drawdown { Drawdown }
import ./reading { Reading }
import ./report
import ./site { Refusal, Site, WellId }
import ./well { Status }

pub type Request =
  | register(WellId, Drawdown)
  | file(WellId, Reading)
  | status(WellId)
  | all_statuses

pub type Reply = done | statuses(List<(WellId, Status)>) | refused(Refusal)

pub shared port Desk = mailbox.Mailbox<Request, Reply>

pub fn ask(request: Request) -> Reply {
  // This only fails if the caller is canceled or the server is stopping.
  mailbox.call(Desk, request) catch _ { :refused(:unavailable) }
}

pub type Clerk { site: Site }

pub fn Clerk.new() -> Clerk { Clerk { site: Site.new() } }

// Answers requests until this task is canceled.
pub fn Clerk.serve(edit self) {
  mailbox.serve(Desk, request => @answer(request) catch refusal { :refused(refusal) })
}

fn Clerk.answer(edit self, request: Request) -> Reply fails Refusal {
  match request {
    :register(id, drawdown) => {
      @site.check_registration(id, drawdown)
      @site.register(id, drawdown)
      :done
    }
    :file(id, reading) => {
      if not @site.has_filed(id, reading) {
        @site.check_logger(id)
        if not config.has_memory_for_growth() { fail :out_of_memory }
      }

      filing = @site.file(id, reading)
      report.log_filing(id, reading, filing)
      if filing is :newest(_, true) { report.announce(id, reading) }
      :done
    }
    :status(id) => :statuses([(id, @site.status(id))])
    :all_statuses => :statuses(@site.statuses())
  }
}
