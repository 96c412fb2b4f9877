// Compares every reply and announcement with the plain model in src/model.tests.
import server/scenarios { checkpoint }
import ../main { Stop, announcements, restart, take_step, with_server }
import ../model { Model, Name, Patience, Step, Survey, Turn }

with scenarios

// The model knows nothing of restarts, since they should change nothing.
type Event = step(Step) | restart(Stop)

fn compare_with_model(events: [Event]) {
  with_server(() => {
    since = checkpoint()
    var expected = Model {}
    for event in events {
      match event {
        :step(step) => expect take_step(step) == expected.reply_to(step)
        :restart(stop) => restart(stop)
      }

      expect announcements(since) == expected.announcements
    }
  })
}

const read_everything: List<Event> = [
  :step(:waiting),
  :step(:all_statuses),
  :step(:status(:east)),
  :step(:status(:west)),
  :step(:readings(:east, false)),
  :step(:readings(:west, false)),
]

test "the server agrees with a plain model" (steps: List<Step>) {
  compare_with_model(steps.map(step => Event.step(step)) + read_everything)
}

// Few random steps get as far as a hold that's met, so here the wells begin with one.
test "the server agrees with the model on wells that have holds" (
  survey: Survey,
  patience: Patience,
  steps: List<Step>,
) {
  setup = Name.all.flat_map(name => [Step.register(name, survey), Step.hold(name, patience)])
  compare_with_model((setup + steps).map(step => Event.step(step)) + read_everything)
}

// Few random steps stall a well and then look at it, so here any two readings are followed by all
// the rest, and WAITING follows each.
test "the server agrees with the model on WAITING's reasons, after any two readings" {
  var turns: List<Turn> = [each(Turn.all), each(Turn.all)]
  turns.extend(Turn.all)
  sends = turns.flat_map(turn => [Step.send(:east, turn, :nearly), Step.waiting])
  compare_with_model(([Step.register(:east, :timed)] + sends).map(step => Event.step(step)))
}

// Few random steps bring a dropped well back, so here the steps are on both sides of that.
test "the server agrees with the model on wells that are dropped and registered again" (
  survey: Survey,
  before: List<Step>,
  meanwhile: List<Step>,
  after: List<Step>,
) {
  registrations = Name.all.map(name => Step.register(name, survey))
  drops = Name.all.map(name => Step.drop(name))
  steps = registrations + before + drops + meanwhile + registrations + after
  compare_with_model(steps.map(step => Event.step(step)) + read_everything)
}

test "the server agrees with the model if it's restarted between steps" (
  runs: List<(List<Step>, Stop)>,
) {
  set_time_limit(120s)
  compare_with_model(
    runs.flat_map(
      ((steps, stop)) => steps.map(step => Event.step(step)) + [:restart(stop)] + read_everything
    )
  )
}
