// alert-tuner [READINGS INCIDENTS]
//
// Replays recorded metrics against an alert rule, which the user tunes from the keyboard.
import cli
import io
import screen_io { ScreenIo }
import system
import terminal
import zone
import extra/term_ui as ui
import ./app { App }
import ./demo
import ./dialogs
import ./gap_warning
import ./input
import ./night { Night, usual_night }
import ./rule { Interval, Rule }
import ./rule_file
import ./study { Study }
import ./view
import ./words

// Replays a metric against an alert rule, and shows what it catches and who it wakes. READINGS is a
// CSV file of time,value and INCIDENTS is one of start,end,name. With neither, it opens a made-up
// month.
data Options {
  readings: cli.File?,
  incidents: cli.File?,
  night: Night?,    // the local hours that count as night (default 22-7)
  gap: Interval?,   // a longer silence is a gap (default 1.5 times the first rows' interval)
  rule: cli.File?,  // start from this saved rule
  save: cli.File?,  // where s saves the rule (default alert-rule.json)
} where (readings is none) == (incidents is none), "give both READINGS and INCIDENTS, or neither"

Options is cli.Cli {
  readings as "READINGS",
  incidents as "INCIDENTS",
  night as "--night HOURS",
  gap as "--gap DURATION",
  rule as "--rule FILE",
  save as "--save FILE"
}

// Nothing else changes a file.
claim never uses files except [files.read, rule_file.save]
claim never uses rule_file.save except [dialogs.save]
claim never uses dialogs.save except [view.show]

type Failure { message: Text }

// How long the program has to finish after a signal such as SIGTERM.
const time_to_stop = 5s

fn parse_file<T: Owned>(file: cli.File, parse: fn(Str) -> T fails input.Problem) -> T {
  text = io.read_text(file.path()) catch e { fail Failure { message: "{e.unquoted()}" } }
  parse(text) catch problem { fail Failure { message: "{file}: {problem.message}" } }
}

fn load_study(options: Options) -> Study {
  (some(readings), some(incidents)) =
    (options.readings, options.incidents) else return demo.made_up_month()
  local = zone.local(system.time_zone()) catch e { fail Failure { message: "{e}" } }
  Study {
    recording: parse_file(readings, text => input.parse_readings(text, local)),
    incidents: parse_file(incidents, text => input.parse_incidents(text, local)),
    local,
  }
}

// An option on the command line overrides the saved rule's setting.
fn load(options: Options) -> App {
  check_save_path(options)
  study = load_study(options)
  (guess, step) = study.first_guess()
  (start, night) = if options.rule is some(file) {
    parse_file(file, text => rule_file.decode(text) catch e {
      fail input.Problem { message: "{e}" }
    })
  } else {
    (guess, usual_night)
  }

  rule = Rule { ..start, gap_after: options.gap else start.gap_after }
  warning = gap_warning.at_start(study, rule.gap_after, is_from_option: options.gap is not none)
  var app = App.new(study, rule, step, options.night else night)
  app.notice = warning else ""
  app
}

fn Options.save_path(self) -> Path {
  if @save is some(file) { file.path() } else { "alert-rule.json" }
}

fn check_save_path(options: Options) {
  for each in [options.readings, options.incidents] {
    file = each else continue
    is_input = io.is_same_file(file.path(), options.save_path()) catch e {
      fail Failure { message: "{e.unquoted()}" }
    }

    if is_input {
      fail Failure { message: "saving would replace {file}, so choose another file with --save" }
    }
  }
}

// Takes over the terminal, runs the view until it ends, and then puts the terminal back.
fn run_on_screen(edit app: App, save_to: Path) -> ui.Ending {
  (ending, received) = terminal.full_screen(time_to_stop, screen => with ScreenIo = screen.io() {
    ui.run(
      edit app,
      ui.Options { uses_mouse: false },
      (edit draft, edit provider) => with ui.View = edit provider {
        view.show(edit draft, save_to)
      },
    )
  })

  // If a signal stopped the program, it exits by that signal once main has returned.
  if received is some(signal) { Signals.exit_with_signal(signal) }
  ending
}

fn main() -> u8 {
  options = cli.read<Options>("alert-tuner") catch e { return cli.report(e) }
  var app = load(options) catch e {
    return io.report(1, "alert-tuner: {system.unquoted_line(e.message)}")
  }

  ending = run_on_screen(edit app, options.save_path()) catch e {
    return io.report(1, "alert-tuner: can't use the terminal: {e}")
  }

  // The screen is gone now, so this leaves a record of the rule however the session ended.
  Console.print("Last rule: {words.rule_sentence(app.rule())}")
  match ending {
    :quit => 0
    :interrupted => 130  // as a shell reports Ctrl-C
  }
}
