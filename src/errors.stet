// Every error that the operator can get, word for word.
import ./protocol { BadCommand, registration }
import ./site { Refusal }

pub type OperatorError = bad_command(BadCommand) | refused(Refusal) | busy | too_long

pub fn line(error: OperatorError) -> Text { "ERR {code_and_explanation(error)}\n" }

fn code_and_explanation(error: OperatorError) -> Text {
  match error {
    :bad_command(:unknown_command) =>
      "unknown_command the commands are REGISTER id static shut-off [time], HOLD id seconds,"
        + " RESYNC id, DROP id, STATUS [id], WAITING, READINGS id [skip]"
    :bad_command(:bad_id) => "bad_id an id is 1 to 32 letters, digits, dots, dashes or underscores"
    :bad_command(:bad_level) => "bad_level a level is a whole number of millimetres"
    :bad_command(:bad_time) => "bad_time a time is a whole number of seconds since 1970"
    :bad_command(:bad_hold) => "bad_hold a hold is a whole number of seconds from 0 to 604800"
    :bad_command(:bad_skip) => "bad_skip the number to skip is a whole number from 0"
    :bad_command(:no_drawdown) =>
      "no_drawdown the level at shut-off has to be below the static level"
    :refused(:unknown_well) => "unknown_well no such well"
    :refused(:no_wells) => "no_wells no well has been registered or heard from"
    :refused(:all_dropped) => "no_wells every well has been dropped"
    :refused(:no_readings) => "no_readings that well has no readings yet"
    :refused(:too_many_wells) => "too_many_wells there's no room for another well"
    :refused(:out_of_memory) => "out_of_memory the server's memory is full"
    :refused(:already_recovered(registered)) =>
      "already_recovered its levels can't change once it has been announced"
        + " {registration(registered)}"
    :refused(:hold_is_settled) =>
      "already_recovered its hold can't change once it has been announced"
    :refused(:unavailable) => "unavailable the server is stopping, or can't save its data"
    :busy => "busy there are too many connections"
    :too_long => "too_long that line is too long"
  }
}
