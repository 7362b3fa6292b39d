// alert-tuner [READINGS INCIDENTS]
//
// Replays recorded metrics against an alert rule, which the user tunes from the keyboard.
import cli
import io
import screen_io { ScreenIo }
import system
import terminal
import zone
import extra/term_ui as ui
import ./app { App }
import ./demo
import ./input
import ./night { Night, usual_night }
import ./rule { Interval, Rule }
import ./study { Study }
import ./view
import ./words

// Replays a metric against an alert rule, and shows what it catches and who it wakes. READINGS is a
// CSV file of time,value and INCIDENTS is one of start,end,name. With neither, it opens a made-up
// month.
data Options {
  readings: cli.File?,
  incidents: cli.File?,
  night: Night?,   // the local hours that count as night (default 22-7)
  gap: Interval?,  // a longer silence is a gap (default 1.5 times the usual interval)
} where (readings is none) == (incidents is none), "give both READINGS and INCIDENTS, or neither"

Options is cli.Cli {
  readings as "READINGS",
  incidents as "INCIDENTS",
  night as "--night HOURS",
  gap as "--gap DURATION"
}

type Failure { message: Text }

// How long the program has to finish after a signal such as SIGTERM.
const time_to_stop = 5s

fn parse_file<T: Owned>(file: cli.File, parse: fn(Str) -> T fails input.Problem) -> T {
  text = io.read_text(file.path()) catch e { fail Failure { message: "{e.unquoted()}" } }
  parse(text) catch problem { fail Failure { message: "{file}: {problem.message}" } }
}

fn load_study(options: Options) -> Study {
  (some(readings), some(incidents)) =
    (options.readings, options.incidents) else return demo.made_up_month()
  local = zone.local(system.time_zone()) catch e { fail Failure { message: "{e}" } }
  Study {
    recording: parse_file(readings, text => input.parse_readings(text, local)),
    incidents: parse_file(incidents, text => input.parse_incidents(text, local)),
    local,
  }
}

fn load(options: Options) -> App {
  study = load_study(options)
  (guess, step) = study.first_guess()
  rule = Rule { ..guess, gap_after: options.gap else guess.gap_after }
  App.new(study, rule, step, options.night else usual_night)
}

// Takes over the terminal, runs the view until it ends, and then puts the terminal back.
fn run_on_screen(edit app: App) -> ui.Ending {
  (ending, received) = terminal.full_screen(time_to_stop, screen => with ScreenIo = screen.io() {
    ui.run(
      edit app,
      ui.Options { uses_mouse: false },
      (edit draft, edit provider) => with ui.View = edit provider { view.show(edit draft) },
    )
  })

  // If a signal stopped the program, it exits by that signal once main has returned.
  if received is some(signal) { Signals.exit_with_signal(signal) }
  ending
}

fn main() -> u8 {
  options = cli.read<Options>("alert-tuner") catch e { return cli.report(e) }
  var app = load(options) catch e {
    return io.report(1, "alert-tuner: {system.unquoted_line(e.message)}")
  }

  ending = run_on_screen(edit app) catch e {
    return io.report(1, "alert-tuner: can't use the terminal: {e}")
  }

  // The screen is gone now, so this leaves a record of the rule however the session ended.
  Console.print("Last rule: {words.rule_sentence(app.rule())}")
  match ending {
    :quit => 0
    :interrupted => 130  // as a shell reports Ctrl-C
  }
}
