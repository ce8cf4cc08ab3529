// crystals [--seed N]
//
// The City of Crystals: a sheet of metal to work on, in a full-screen terminal.
import cli
import io
import screen_io { ScreenIo }
import terminal
import extra/term_ui as ui
import ./app { App }
import ./pinch
import ./sheet
import ./view
import ./workshop

// Nothing marks metal but the workshop's hammer, and nothing swings that but the player's keys.
claim never uses sheet.Sheet.hammer except [workshop.Workshop.hammer]
claim never uses workshop.Workshop.hammer except [view.handle_tool_keys]

// The same goes for impurities and the sprinkler.
claim never uses sheet.Sheet.add_impurity except [workshop.Workshop.sprinkle]
claim never uses workshop.Workshop.sprinkle except [view.handle_tool_keys]

// An impurity goes only when the player takes its pinch back.
claim never uses sheet.Sheet.remove_impurity except [pinch.Pinch.taken_back]
claim never uses workshop.Workshop.take_back_pinch except [view.handle_tool_keys]

// Otherwise only a step of time gives a cell to a grain, or heals a mark.
claim never uses sheet.Sheet.join except [workshop.Workshop.step]
claim never uses sheet.Sheet.give_birth except [workshop.Workshop.step]
claim never uses sheet.Sheet.heal except [workshop.Workshop.step]

// Only the player's keys deliver a commission, and only a question can melt a city down or quit.
claim never uses App.deliver except [view.handle_sheet_keys]
claim never uses App.melt_down except [view.melt_dialog]
claim never uses ui.quit except [view.quit_dialog]
claim never uses workshop.Workshop.new except [App.new, App.melt_down]

// Only the player's keys accept a petition. Only they, or melting the city down, give one up.
claim never uses workshop.Workshop.accept_petition except [view.handle_petition_keys]

claim never uses workshop.Workshop.give_up_petition except [
  view.handle_petition_keys,
  App.melt_down,
]

// Heat, cool and hammer a city of crystal grains.
data Options is cli.Cli {
  seed: Int?,  // cast the same sheet each time
}

// How long the program has to finish after a signal such as SIGTERM.
const time_to_stop = 5s

// Takes over the terminal, runs the view until it ends, and then puts the terminal back.
fn run_on_screen(edit app: App) -> ui.Ending {
  (ending, received) = terminal.full_screen(time_to_stop, screen => with ScreenIo = screen.io() {
    has_color = ScreenIo.palette() is :ansi256 | :true_color
    options = ui.Options { uses_mouse: false, uses_alt: false }
    ui.run(edit app, options, (edit draft, edit provider) => with ui.View = edit provider {
      view.show(edit draft, has_color)
    })
  })

  // If a signal stopped the program, it exits by that signal once main has returned.
  if received is some(signal) { Signals.exit_with_signal(signal) }
  ending
}

fn main() -> u8 {
  options = cli.read<Options>("crystals") catch e { return cli.report(e) }
  var app = App.new(options.seed else Random.below(1 << 32))
  ending = run_on_screen(edit app) catch e {
    return io.report(1, "crystals: can't use the terminal: {e}")
  }

  match ending {
    :quit => 0
    :interrupted => 130  // as a shell reports Ctrl-C
  }
}
