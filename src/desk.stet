// The one task that owns the wells. Every other task reaches them by `ask`, so requests take effect
// one at a time.
import tasks
import server/config
import server/mailbox
import ./drawdown { Drawdown }
import ./journal
import ./reading { Reading }
import ./report
import ./site { Refusal, Site, WellId }
import ./well { Hold, Obstacle, Status }

const max_batch_size = 256  // This many requests can share one sync.
const reminder_interval = 1s

// How long a shutdown goes on trying to save and announce a recovery.
const shutdown_grace = 5s
const shutdown_retry_interval = 100ms

pub type Request =
  | register(WellId, Drawdown)
  | file(WellId, Reading)
  | resync(WellId)
  | hold(WellId, Hold)
  | drop(WellId)
  | status(WellId)
  | all_statuses
  | waiting
  | readings(WellId, skip: Size)
  | reminder  // asks nothing, but like any request it's followed by the announcements that are due

pub type Reply =
  | done
  | statuses(List<(WellId, Status)>)
  | waiting(List<(WellId, Obstacle)>)
  | readings(List<Reading>)
  | refused(Refusal)

pub shared port Desk = mailbox.Mailbox<Request, Reply>

pub fn ask(request: Request) -> Reply {
  claim result is :refused(_) or any mailbox.call<Request, Reply>(_, sent, _) returned reply {
    sent == request and reply == result
  }

  // This only fails if the caller is canceled or the server is stopping.
  mailbox.call(Desk, request) catch _ { :refused(:unavailable) }
}

pub type Clerk {
  site: Site,
  announcements_due: List<(WellId, Reading)> = [],
  bytes_printed: Size = 0,  // of the first that's due
}
  // Each announcement that's due is of the reading that declared its well's recovery.
  claim every due in @announcements_due { @site.record(due.0).recovered_by == due.1 }

  // No well is due twice.
  claim every later in 0..@announcements_due.size {
    every earlier in 0..later { @announcements_due[earlier].0 != @announcements_due[later].0 }
  }

  // A well that has been announced never falls due again.
  claim every method {
    every id: WellId {
      if (old self).is_done_with(id) { @is_done_with(id) }
    }
  }

spec fn Clerk.is_due(self, id: WellId) -> Bool {
  any due in @announcements_due { due.0 == id }
}

// Whether a well's announcement is in the past. One that recovered before this start counts too.
spec fn Clerk.is_done_with(self, id: WellId) -> Bool {
  @site.record(id).recovered_by is not none and not @is_due(id)
}

pub fn Clerk.new(take site: Site) -> Clerk {
  claim result.announcements_due.size == 0 and identical(result.site, old site)

  Clerk { site }
}

// Answers requests until this task is canceled.
pub fn Clerk.serve(edit self) {
  tasks.cancel_when(
    () => mailbox.serve_batches(Desk, max_batch_size, requests => @answer_batch(requests)),
    remind_clerk,
  )

  // The next start announces nothing from the journal, so this is the last chance.
  tasks.uncanceled(shutdown_grace, () => {
    while @owes_announcement() {
      // Without this, the proof that no well is announced twice needs a long search.
      invariant every id: WellId {
        if (old self).is_done_with(id) { @is_done_with(id) }
      }

      _ = @announce_once_saved()
      if @owes_announcement() and tasks.sleep(shutdown_retry_interval) is not :woke { break }
    }
  })

  for (id, reading) in @announcements_due { report.log_never_announced(id, reading) }
}

pub fn Clerk.owes_announcement(self) -> Bool { not @announcements_due.is_empty() }

// The disk or standard output may catch up after a recovery's batch has given up, and no logger or
// operator need ever call again.
fn remind_clerk() {
  while tasks.sleep(reminder_interval) is :woke { _ = ask(:reminder) }
}

// Nothing is acknowledged, shown or announced until it's on disk. Otherwise a power failure could
// undo a recovery, and the well would be announced again.
fn Clerk.answer_batch(edit self, requests: [Request]) -> List<Reply> {
  // Every request is answered, and then the journal is synced. If that fails, all are refused.
  claim result.size == requests.size and Clerk.answer.calls.size == requests.size
  claim journal.wait_until_saved called
  claim before Clerk.answer(_, _) { not journal.wait_until_saved called }
  claim journal.wait_until_saved returned true
    or every reply in result { reply == :refused(:unavailable) }

  // Once it's synced, each answer is passed on as it was given, and no announcement is left
  // waiting, unless standard output didn't take one.
  claim if journal.wait_until_saved returned true {
    every at, call in Clerk.answer.calls {
      if call.result is some(reply) { result[at] == reply } else { result[at] is :refused(_) }
    }
  }

  claim not (journal.wait_until_saved returned true)
    or @announcements_due.size == 0
    or report.announce returned false

  // A reading that's accepted is on file.
  claim every at, request in requests {
    if request is :file(id, reading) and result[at] is not :refused(_) {
      @site.record(id).filed.has(reading)
    }
  }

  replies = requests.map(request => @answer(request) catch refusal { :refused(refusal) })
  if @announce_once_saved() { replies } else { requests.map(_ => :refused(:unavailable)) }
}

// Returns whether every change so far is on disk. If not, the announcements stay due.
fn Clerk.announce_once_saved(edit self) -> Bool {
  spec was_due = old @announcements_due

  claim identical(@site, old @site)
  claim journal.wait_until_saved.calls.size == 1
  claim result == (journal.wait_until_saved returned true)
  claim before report.announce(id, reading, _) {
    journal.wait_until_saved returned true
      and was_due.get(report.announce.calls.size) == (id, reading)
  }

  // An announcement stays due until standard output has taken the end of its line.
  claim @announcements_due
    == was_due[Stdout.write_unbuffered.calls.count(call => call.result is :done)..]
  claim if result {
    @announcements_due.size == 0 or report.announce returned false
  } else {
    @announcements_due == was_due
  }

  // A line that was cut off is taken up where it stopped, so its start is never printed twice.
  claim before report.announce(_, _, printed) {
    printed == if report.announce.calls.size == 0 { old @bytes_printed } else { 0 }
  }

  claim if report.announce never called { @bytes_printed == old @bytes_printed }
  claim if last report.announce returned true { @bytes_printed == 0 }
  claim every report.announce(_, _, printed) returned is_out { is_out or @bytes_printed == printed }

  if not journal.wait_until_saved() { return false }

  var count = 0
  for (id, reading) in @announcements_due {
    // Without this, the proof of what stays due needs a long search.
    invariant count == Stdout.write_unbuffered.calls.count(call => call.result is :done)

    // Without this, so does the proof of the count of bytes.
    invariant not (report.announce returned false)

    if not report.announce(id, reading, edit @bytes_printed) { break }
    count += 1
  }

  @announcements_due.remove_range(0, count)
  true
}

fn Clerk.answer(edit self, request: Request) -> Reply fails Refusal {
  spec is_change = request is :file(_, _) | :register(_, _) | :resync(_) | :hold(_, _) | :drop(_)

  // **The journal.** The wells change just as the one entry that's appended says, or not at all.
  claim journal.append.calls.size <= 1
  claim every journal.append(entry) returned _ {
    succeeds and identical(journal.after_entry(old @site, entry), some(@site))
  }

  claim if not (journal.append returned _) { identical(self, old self) }

  // **Readings.** A copy is always accepted, and never appended. Any other is appended if and only
  // if there's room, and is accepted if and only if that worked.
  claim if request is :file(id, reading) {
    if (old @site).record(id).filed.has(reading) {
      succeeds and journal.append never called
    } else {
      (journal.append called)
          == ((old @site).takes_logger(id) and config.has_memory_for_growth returned true)
        and (if (old @site).takes_logger(id) { config.has_memory_for_growth called })
        and succeeds == (journal.append returned _)
        and every journal.append(entry) returned _ { entry == :heard(id, reading) }
    }
  }

  // **Registrations.** The same goes for one that's allowed.
  claim if request is :register(id, drawdown) {
    (journal.append called) == (old @site).takes_registration(id, drawdown)
      and succeeds == (journal.append returned _)
      and every journal.append(entry) returned _ { entry == :registered(id, drawdown) }
  }

  // **Resyncs.** It goes for those too, and a well on the test that has a reading is always allowed
  // one.
  claim if request is :resync(id) {
    (journal.append called) == ((old @site).has_well(id) and (old @site).record(id).filed.size > 0)
      and succeeds == (journal.append returned _)
      and every journal.append(entry) returned _ { entry == :resynced(id) }
  }

  // **Holds.** And it goes for those, though a well's first needs room for its readings' times.
  claim if request is :hold(id, hold) {
    (journal.append called)
        == ((old @site).can_hold(id, hold) and not (config.has_memory_for_growth returned false))
      and (if config.has_memory_for_growth called { (old @site).bytes_for_hold(id, hold) > 0 })
      and succeeds == (journal.append returned _)
      and every journal.append(entry) returned _ { entry == :hold_set(id, hold) }
  }

  // **Drops.** And for those, whatever the well's stage.
  claim if request is :drop(id) {
    (journal.append called) == (old @site).has_well(id)
      and succeeds == (journal.append returned _)
      and every journal.append(entry) returned _ { entry == :dropped(id) }
  }

  // Only its own drop takes a well off the test, and only its own registration puts it back.
  claim every id: WellId {
    @site.record(id).is_dropped == match request {
      :drop(named) if named == id and succeeds => true
      :register(named, _) if named == id and succeeds => false
      else => (old @site).record(id).is_dropped
    }
  }

  // Meanwhile no announcement of it falls due.
  claim every id: WellId {
    if (old @site).record(id).is_dropped { @is_due(id) == (old self).is_due(id) }
  }

  claim if succeeds and is_change { result is :done }

  // **Order.** Nothing but a well's own resync makes an older reading its latest.
  claim every id: WellId {
    if request != :resync(id) and (old @site).record(id).latest is some(was) {
      @site.record(id).latest is some(now) and (now == was or now.is_newer_than(was))
    }
  }

  // Nor does anything else take a well back in time, and no reading from its past announces it.
  claim every id: WellId {
    if request != :resync(id) and (old @site).record(id).latest is some(was) {
      @site.record(id).latest is some(now) and now.time >= was.time
    }
  }

  claim every id: WellId {
    if (old @site).record(id).latest is some(was)
        and (old @site).record(id).recovered_by is none
        and @site.record(id).recovered_by is some(reading) {
      reading.time >= was.time
    }
  }

  // **Stalls.** Nothing but a new latest reading or the well's own resync hides one.
  claim every id: WellId {
    if request != :resync(id)
        and (old @site).record(id).may_be_stalled
        and @site.record(id).latest == (old @site).record(id).latest {
      @site.record(id).may_be_stalled
    }
  }

  // **Announcements.** One falls due just when a well's recovery is declared, and none is dropped.
  claim every id: WellId {
    @is_due(id)
      == ((old self).is_due(id)
        or ((old @site).record(id).recovered_by is none
          and @site.record(id).recovered_by is not none))
  }

  claim @bytes_printed == old @bytes_printed

  // **The file.** No reading is lost, and one that's accepted is there.
  claim every id: WellId {
    every reading in (old @site).record(id).filed { @site.record(id).filed.has(reading) }
  }

  claim if succeeds and request is :file(id, reading) { @site.record(id).filed.has(reading) }

  // **Queries.** They append nothing, and show the well that was asked for.
  claim if not is_change { journal.append never called }
  claim if request is :status(id) {
    if @site.has_well(id) {
      succeeds and result == :statuses([(id, @site.status(id))])
    } else {
      fails
    }
  }

  claim if request is :all_statuses { succeeds and result == :statuses(@site.statuses()) }
  claim if request is :waiting {
    if any id: WellId { @site.has_well(id) } {
      succeeds and result == :waiting(@site.waiting())
    } else {
      fails
    }
  }

  claim if request is :readings(id, skip) {
    if @site.has_well(id) {
      succeeds and result == :readings(@site.readings(id, skip))
    } else {
      fails
    }
  }

  match request {
    :register(id, drawdown) => {
      @site.check_register(id, drawdown)
      @site.check_room_to_register(id)
      journal.append(:registered(id, drawdown))
      @site.register(id, drawdown)
      :done
    }
    :file(id, reading) => {
      if not @site.has_filed(id, reading) {
        @site.check_room_for_logger(id)
        if not config.has_memory_for_growth() { fail :out_of_memory }
        journal.append(:heard(id, reading))
      }

      filing = @site.file(id, reading)
      report.log_filing(id, reading, filing)
      if filing is :latest(_, :recovered) { @announcements_due.push((id, reading)) }
      :done
    }
    :resync(id) => {
      @site.check_resync(id)
      journal.append(:resynced(id))
      @site.resync(id)
      :done
    }
    :hold(id, hold) => {
      @site.check_hold(id, hold)
      bytes = @site.bytes_for_hold(id, hold)
      if bytes > 0 and not config.has_memory_for_growth(bytes) { fail :out_of_memory }
      journal.append(:hold_set(id, hold))
      @site.set_hold(id, hold)
      :done
    }
    :drop(id) => {
      @site.check_drop(id)
      journal.append(:dropped(id))
      @site.drop(id)
      :done
    }
    :status(id) => :statuses([(id, @site.status(id))])
    :all_statuses => :statuses(@site.statuses())
    :waiting => :waiting(@site.waiting())
    :readings(id, skip) => :readings(@site.readings(id, skip))
    :reminder => :done
  }
}
