// Compares all that the commands print with the model in src/model.
import server/scenarios
import ./bench { on_bench }
import ../model/driver { Action }
import ../model/journal_model

type Actions = List<Action> where it.size <= 8

test "every command agrees with a model of the whole journal" (actions: Actions) with scenarios {
  set_time_limit(120s)
  on_bench(() => driver.check(actions))
}

test "sessions whose input comes all at once agree with the model" (
  sessions: List<driver.PipedSession>,
) with scenarios {
  set_time_limit(120s)
  on_bench(() => driver.check_piped(sessions))
}

// The tests below give the same model the cases that drawn actions may not reach.
test "a serial never takes the open run of one that begins like it" with scenarios {
  on_bench(() => driver.check([
    :start(each(:h10, :dotted, :lower_case), [:red, :red, :spare], [], :kill),
    :resume(:h1, [], :pull),
    :void(:h1),
    :start(:h1, [:red, :red, :spare], [:measure(1, false, :low)], :end_input),
    :resume(:h1, [:pass_rest], :end_input),
  ]))
}

test "a run that spans midnight keeps each of its times, and the date it was opened"
    with scenarios {
  on_bench(() => driver.check([
    :start(:h1, [:red, :spare, :red], [:measure(2, true, :low)], :cut_power),
    :shift_date(each(false, true)),
    each(
      Action.resume(:h1, [:pass_rest], :end_input),
      :resume(:h1, [], :pull),
      :resume(:h1, [], :shut_down),
      :void(:h1),
    ),
  ]))
}

test "a damaged run keeps its number, and has the void's date only if its own is lost"
    with scenarios {
  on_bench(() => driver.check([
    :start(:h1, [:red, :spare, :red], [:measure(2, true, :low)], :end_input),
    :shift_date(each(false, true)),
    :damage_and_void(:h1, each(false, true)),
    :resume(:h1, [], :pull),
    :start(:h1, [:red, :red], [:pass_rest], :end_input),
  ]))
}

test "a day's faults are those of the runs that were opened on it" with scenarios {
  on_bench(() => driver.check([
    :start(:h1, [:red, :red, :spare], [:measure(0, false, :open)], :end_input),
    :start(:h10, [:red, :red], [:fail_rest], :end_input),
    :shift_date(each(false, true)),
    :resume(:h1, [:pass_rest], :end_input),
    :start(:h10, [:red, :red, :spare], [:fail_rest], :end_input),
    :start(:dotted, [:red, :red], [:fail_rest], :end_input),
  ]))
}

test "a report has every failed pair of a larger harness" with scenarios {
  on_bench(() => driver.check([
    :start(:h1, [:red, :blue, :spare, :red, :spare, :blue, :red], [:fail_rest], :end_input),
  ]))
}

test "each sample is judged and shown alike from a log and from a record" with scenarios {
  sample = each(journal_model.Sample.all)
  on_bench(() => driver.check([
    :start(
      :h1,
      [:red, :red, :spare],
      [:measure(0, false, sample), :measure(1, true, sample)],
      :kill,
    ),
    :resume(:h1, [:pass_rest], :end_input),
  ]))
}

test "a serial's runs stay in order past the ninth" with scenarios {
  on_bench(() => {
    driver.check(List.filled(12, Action.start(:h1, [:red, :red], [], :pull)))
  })
}
