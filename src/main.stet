// The command: it reads the manager's files and prints the plan. No other module uses a port.
import cli
import io
import system
import ./cooperative { Cooperative }
import ./diagnosis { diagnose }
import ./forecast { Forecast }
import ./report { report }
import ./scheduler { schedule }

// Schedules the sluice gate and the pumps around tides and salty water.
data Options {
  cooperative: cli.File,  // the salt limit, canal, pumps and fields, as JSON
  river: cli.File,        // the hourly forecast of river height and salt, as CSV
}

Options is cli.Cli { cooperative as "COOPERATIVE", river as "RIVER" }

// The ways that a run can fail. Each one holds the message for the user.
type Failure = invalid(Text) | read_failed(Text) | write_failed(Text)

fn read_file(file: cli.File) -> Text {
  io.read_text(file.path()) catch e { fail Failure.read_failed(e.unquoted()) }
}

fn run(options: Options) {
  cooperative_text = read_file(options.cooperative)
  cooperative = Cooperative.parse(cooperative_text) catch e {
    fail Failure.invalid("{options.cooperative.text()}: {e}")
  }

  river_text = read_file(options.river)
  forecast = Forecast.parse(river_text) catch e {
    fail Failure.invalid("{options.river.text()}: {e}")
  }

  plan = schedule(cooperative, forecast)
  diagnosis = diagnose(plan)
  io.with_stdout(print => print(report(plan, diagnosis))) catch e {
    fail Failure.write_failed("the plan is incomplete: {e}")
  }
}

fn report_error(exit_code: u8, message: Str) -> u8 {
  io.report(exit_code, "water-turns: {system.unquoted_line(message)}")
}

fn main() -> u8 {
  options = cli.read<Options>("water-turns") catch e { return cli.report(e) }
  run(options) catch failure {
    return match failure {
      :invalid(message) => report_error(1, message)
      :read_failed(message) => report_error(2, message)
      :write_failed(message) => report_error(3, message)
    }
  }

  0
}
