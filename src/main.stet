// blindcheck --policy POLICY SCRIPT...
//
// Exits with 0 if every influence is approved, 1 if one isn't, and 2 if there's no answer.
import cli
import io
import system
import ./findings
import ./policy { Policy }
import ./report
import ./syntax { Syntax }
import ./tracer { Script }

type Scripts = List<cli.File> where it.size > 0

// Checks that forbidden fields can't influence the decisions that Python scripts make.
data Options {
  policy: cli.File,  // a JSON file of forbidden fields, decisions and exceptions
  scripts: Scripts,  // the Python scripts, in the order that they're run
}

Options is cli.Cli { policy as "-p --policy POLICY", scripts as "SCRIPT" }

type CannotCheck { message: Text }

fn read_file(file: cli.File) -> List<u8> {
  io.read(file.path()) catch e { fail CannotCheck { message: "{e.unquoted()}" } }
}

fn read_policy(file: cli.File) -> Policy {
  source = read_file(file)
  policy.parse(source) catch e { fail CannotCheck { message: "{file.text()}: {e.message}" } }
}

fn read_script(position: Int, file: cli.File) -> Script {
  source = read_file(file)
  module = Syntax.parse(position, source) catch e {
    fail CannotCheck { message: "{file.text()}:{e.line}: {e.reason}" }
  }

  Script { path: file.text(), module }
}

// Prints the report, and returns whether the scripts passed.
fn check(options: Options) -> Bool {
  promise = read_policy(options.policy)
  var scripts = List<Script>()
  for position, file in options.scripts { scripts.push(read_script(position, file)) }

  trace = tracer.trace(promise, scripts) catch e {
    place = "{scripts[e.site.script].path}:{e.site.line}"
    fail CannotCheck { message: "{place}: influence can't be followed through {e.what}" }
  }

  // Nothing influences a decision that's misspelled, or that's made in a script that was left out.
  if promise.decisions.first_where(name => not trace.decisions_made.has(name)) is some(missing) {
    fail CannotCheck { message: "no script makes the decision {missing}" }
  }

  found = findings.judge_all(promise, trace.graph)
  io.write_stdout(report.render(promise, scripts, trace.graph, found)) catch e {
    fail CannotCheck { message: "the report is incomplete: {e}" }
  }

  findings.passes(found)
}

fn main() -> u8 {
  options = cli.read<Options>("blindcheck") catch e { return cli.report(e) }
  has_passed = check(options) catch e {
    return io.report(2, "blindcheck: {system.unquoted_line(e.message)}")
  }

  if has_passed { 0 } else { 1 }
}
