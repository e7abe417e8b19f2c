// stackaudit TABLE FILE...
import cli
import io
import system
import ./engine { Engine }
import ./promises { TableError }
import ./report
import ./syntax { Go, InvalidSource, SourceFile }
import ./verdict

// Checks that each instruction's handler pushes and pops what the table promises, on every path.
data Options {
  promises: cli.File,  // the table of instructions
  sources: Sources,    // the Go files of the engine's package
}

type Sources = List<cli.File> where it.size > 0

Options is cli.Cli { promises as "TABLE", sources as "FILE" }

fn run(options: Options) -> u8 {
  claim if succeeds {
    last verdict.audit returned found and result == report.exit_code(found)
  }

  promised = promises.parse(io.read_text(options.promises.path()))
  files =
    options.sources.map(file => SourceFile { name: file.text(), text: io.read_text(file.path()) })

  audit = verdict.audit(Engine.new(Go.parse(files), promised))
  io.write_stdout(report.render(audit, options.promises.text(), files))
  report.exit_code(audit)
}

fn main() -> u8 {
  options = cli.read<Options>("stackaudit") catch e { return cli.report(e) }
  run(options) catch e {
    message = match e {
      TableError(mistake) => {
        line = mistake.line.map(number => ":{number}") else ""
        "{options.promises.text()}{line}: {mistake.message}"
      }
      InvalidSource(invalid) => invalid.message
      io.Error(failure) => "{failure.unquoted()}"
    }

    io.report(2, "stackaudit: {system.unquoted_line(message)}")
  }
}
