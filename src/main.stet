// isolate PLANT
//
// Loads a plant file, and lets the operator explore it on the terminal. Standard output gets the
// drafts and nothing else, so it can be sent to a file or a printer.
import cli
import io
import screen_io { ScreenIo }
import terminal
import extra/term_ui as ui
import ./app { App }
import ./draft
import ./plant { Plant }
import ./plant_file
import ./view

// Shows which valves isolate a piece of equipment in the plant file PLANT.
data Options { plant: cli.File }

Options is cli.Cli { plant as "PLANT" }

// How long the program has to finish after a signal such as SIGTERM.
const time_to_stop = 5s

// Apart from the screen and --help, standard output gets only drafts, just as they were made.
claim never uses Stdout except [io.write_stdout, run_on_screen, cli.read, cli.report]
claim before io.write_stdout(bytes) { last draft.pages returned pages and bytes == pages.bytes }

// They're printed only once the question has been answered with a y.
claim never uses Stdout except [print_drafts, run_on_screen, cli.read, cli.report]
claim before print_drafts(app, _) { app.printing is :confirmed }

// Returns none once it has said what's wrong with the file.
fn load(file: cli.File) -> Plant? {
  text = io.read_text(file.path()) catch e {
    io.print_error("isolate: {e.unquoted()}")
    return none
  }

  plant_file.parse(text) catch refused {
    for problem in refused.problems {
      io.print_error("{file.text()}:{problem.line}: {problem.message}")
    }

    none
  }
}

// Takes over the terminal, runs the view until it ends, and then puts the terminal back.
fn run_on_screen(edit app: App) -> ui.Ending {
  (ending, received) = terminal.take_over_output(() => {
    terminal.full_screen(time_to_stop, screen => with ScreenIo = screen.io() {
      ui.run(edit app, (edit state, edit provider) => with ui.View = edit provider {
        view.show(edit state)
      })
    })
  })

  // If a signal stopped the program, it exits by that signal once main has returned.
  if received is some(signal) { Signals.exit_with_signal(signal) }
  ending
}

fn print_drafts(app: App, file: cli.File) -> u8 {
  claim before draft.pages(plant, batch, _, _) {
    identical(plant, app.plant) and last App.batch returned due and identical(batch, due)
  }

  pages = draft.pages(app.plant, app.batch(), file.text(), Clock.now())
  if pages.is_empty() {
    panic("printing is only offered for an open item that has a boundary")
  }

  io.write_stdout(pages) catch e {
    return io.report(1, "isolate: the draft wasn't printed: {e}")
  }

  0
}

fn main() -> u8 {
  claim io.write_stdout.calls.size <= 1

  options = cli.read<Options>("isolate") catch e { return cli.report(e) }
  var app = App.new(load(options.plant) else return 1)
  ending = run_on_screen(edit app) catch e {
    return io.report(1, "isolate: can't use the terminal: {e}")
  }

  match ending {
    :quit if app.printing is :confirmed => print_drafts(app, options.plant)
    :quit => 0
    :interrupted => 130  // as a shell reports Ctrl-C
  }
}
