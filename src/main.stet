// Walking Down the Pipes: reads the command line, and runs the trainer on the terminal.
import cli
import io
import screen_io { ScreenIo }
import terminal
import extra/term_ui as ui
import ./app { App }
import ./plant { Level, Plant }
import ./view

// Follow the pipes through a pump house, and make a hose safe to disconnect.
data Options {
  level: Level = :apprentice,  // how large the plant is, and how wrong its drawing
  plant: u32?,                 // which plant to build, instead of a random one
  worn: Text?,                 // which of that plant's valves is worn, such as V4, or none
}

Options is cli.Cli {
  level as "--level", worn as "--worn VALVE", plant as "NUMBER"
}

// A random plant gets a number that's short enough to pass on to a classmate.
const random_plants = 100_000

// How long the program has to finish after a signal such as SIGTERM.
const time_to_stop = 5s

fn choose_plant(options: Options) -> Plant {
  label = options.worn
    else return Plant.generate(options.level, options.plant else u32(Random.below(random_plants)))

  number = options.plant else fail cli.invalid("pipes", "--worn needs a plant's number")
  plant = Plant.generate(options.level, number)
  valve = plant.actual.network.valve(label)
  if valve is none and label != "none" {
    fail cli.invalid("pipes", "--worn has to be one of that plant's valves, or none")
  }

  plant.with_worn(valve)
    else fail cli.invalid("pipes", "--worn leaves no textbook way to do the job without a fault")
}

// Takes over the terminal, runs the view until it ends, and then puts the terminal back.
fn run_on_screen(edit app: App) -> ui.Ending {
  (ending, received) = terminal.full_screen(time_to_stop, screen => with ScreenIo = screen.io() {
    ui.run(
      edit app,
      ui.Options { uses_mouse: false, uses_alt: false },
      (edit draft, edit provider) => with ui.View = edit provider { view.show(edit draft) },
    )
  })

  // If a signal stopped the program, it exits by that signal once main has returned.
  if received is some(signal) { Signals.exit_with_signal(signal) }
  ending
}

fn main() -> u8 {
  options = cli.read<Options>("pipes") catch e { return cli.report(e) }
  plant = choose_plant(options) catch e { return cli.report(e) }
  var app = App.new(plant)
  ending = run_on_screen(edit app) catch e {
    return io.report(1, "pipes: can't use the terminal: {e}")
  }

  match ending {
    :quit => 0
    :interrupted => 130  // as a shell reports Ctrl-C
  }
}
