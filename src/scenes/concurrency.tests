// Several loggers and operators at once, whose replies the plain model has to explain.
import concurrency_check { Timing }
import tasks
import server/scenarios { checkpoint }
import ../main { command, take_step, with_server }
import ../model { Model, Step }

with scenarios

// Each caller takes its steps in turn, while the others take theirs. The east well has to end up on
// the test, since its status says whether it should have been announced.
fn check_concurrent(callers: List<List<Step>>) {
  with_server(() => {
    since = checkpoint()
    pace = Timing { gaps: [0s, 0s, 1ms, 150ms] }
    calls = simulate(
      only: [],
      () => concurrency_check.merge(tasks.map_index(callers.size, caller => {
        callers[caller].map(
          step => concurrency_check.call(
            step,
            pace,
            step_taken => take_step(step_taken, "logger-{caller}", "operator-{caller}"),
          )
        )
      })),
    )

    violation = concurrency_check.find_violation(Model {}, calls, (expected, call) => {
      reply = expected.reply_to(call.request)
      call.result == reply
    })

    expect violation is none

    is_recovered = command("STATUS east").contains(" recovered ")
    expect since.output().count("RECOVERED east ") == if is_recovered { 1 } else { 0 }
  })
}

test "some order of concurrent readings and queries explains every reply" {
  check_concurrent([
    [:send(:east, :before_wrap, :nearly), :send(:east, :at_wrap, :just_enough), :status(:east)],
    [:send(:east, :after_wrap, :above_static), :send(:east, :before_wrap, :nearly), :status(:east)],
    [:send(:east, :at_wrap, :just_enough), :status(:east), :send(:east, :last, :just_enough)],
    [:register(:east, :right), :status(:east), :register(:east, :mistyped), :status(:east)],
    [:send(:west, :at_wrap, :just_enough), :readings(:east, false), :all_statuses],
    [:resync(:east), :status(:east)],
    [:hold(:east, :one_second), :status(:east), :waiting],
  ])
}

test "some order explains drops and registrations that race with readings" {
  check_concurrent([
    [:register(:east, :right), :drop(:east), :status(:east), :register(:east, :right)],
    [:drop(:east), :waiting, :register(:east, :right), :drop(:west)],
    [:send(:east, :at_wrap, :just_enough), :send(:east, :after_wrap, :above_static), :all_statuses],
    [:send(:west, :at_wrap, :nearly), :readings(:east, false), :waiting],
  ])
}

test "some order explains readings by a changed clock that race with RESYNC and WAITING" {
  check_concurrent([
    [:register(:east, :timed), :waiting, :resync(:east), :waiting],
    [:send(:east, :at_wrap, :nearly), :send(:east, :clock_back, :just_enough), :waiting],
    [:send(:east, :clock_ahead, :nearly), :send(:east, :first, :above_static), :waiting],
    [:send(:east, :after_wrap, :nearly), :status(:east)],
  ])
}
