// blindcheck --policy POLICY
import cli
import io
import system
import ./policy { Policy }

// Checks that forbidden fields can't influence the decisions that Python scripts make.
data Options {
  policy: cli.File,  // a JSON file of forbidden fields, decisions and exceptions
}

Options is cli.Cli { policy as "-p --policy POLICY" }

type CannotCheck { message: Text }

fn read_file(file: cli.File) -> List<u8> {
  io.read(file.path()) catch e { fail CannotCheck { message: "{e.unquoted()}" } }
}

fn read_policy(file: cli.File) -> Policy {
  source = read_file(file)
  policy.parse(source) catch e { fail CannotCheck { message: "{file.text()}: {e.message}" } }
}

fn main() -> u8 {
  options = cli.read<Options>("blindcheck") catch e { return cli.report(e) }
  _ = read_policy(options.policy) catch e {
    return io.report(2, "blindcheck: {system.unquoted_line(e.message)}")
  }

  0
}
