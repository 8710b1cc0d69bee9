// blindcheck --policy POLICY SCRIPT...
//
// Exits with 0 if every influence is approved, 1 if one isn't, and 2 if there's no answer.
import cli
import io
import system
import ./findings
import ./policy { Policy }
import ./report
import ./syntax { Syntax }
import ./tracer { Script, TooComplex, Unfollowable }

type Scripts = List<cli.File> where it.size > 0

// Checks that forbidden fields can't influence the decisions that Python scripts make.
data Options {
  policy: cli.File,  // a JSON file of forbidden fields, decisions and exceptions
  scripts: Scripts,  // the Python scripts, in the order that they're run
}

Options is cli.Cli { policy as "-p --policy POLICY", scripts as "SCRIPT" }

type CannotCheck { message: Text }

fn read_file(file: cli.File) -> List<u8> {
  io.read(file.path()) catch e { fail CannotCheck { message: "{e.unquoted()}" } }
}

fn read_policy(file: cli.File) -> Policy {
  source = read_file(file)
  policy.parse(source) catch e { fail CannotCheck { message: "{file.text()}: {e.message}" } }
}

fn read_script(position: Int, file: cli.File) -> Script {
  source = read_file(file)
  module = Syntax.parse(position, source) catch e {
    fail CannotCheck { message: "{file.text()}:{e.line}: {e.reason}" }
  }

  // A pipe has no real path.
  real_path: Text? = io.real_path(file.path()) catch e {
    if e.reason is not :missing { fail CannotCheck { message: "{e.unquoted()}" } }
    none
  }

  Script { path: file.text(), module, real_path }
}

// Prints the report, and returns whether the scripts passed.
fn check(options: Options) -> Bool {
  // What's traced is the policy and all the scripts that were named, in their order.
  claim before tracer.trace(promise, _) {
    last read_policy(file) returned parsed and file == options.policy and parsed == promise
  }

  claim before tracer.trace(_, scripts) {
    scripts.size == options.scripts.size and every at, script in scripts {
      any read_script(position, file) returned parsed {
        position == at and file == options.scripts[at] and identical(parsed, script)
      }
    }
  }

  // There's only a report if they could be traced and make every decision, and it's of that graph.
  claim never uses Stdout except [io.write_stdout]
  claim before io.write_stdout(text) {
    any tracer.trace(promise, scripts) returned trace {
      found = findings.judge_all(promise, scripts, trace.graph)
      every decision in promise.decisions { trace.decisions_made.has(decision) }
        and text == report.render(promise, scripts, trace.graph, found).bytes
    }
  }

  // There's only an answer once that's been printed, and it's of the same findings.
  claim tracer.trace.calls.size <= 1
  claim if succeeds {
    io.write_stdout returned _ and any tracer.trace(promise, scripts) returned trace {
      result == findings.passes(findings.judge_all(promise, scripts, trace.graph))
    }
  }

  // A check that gives up prints no verdict, and has no answer.
  claim if tracer.trace failed _ { fails and io.write_stdout never called }

  promise = read_policy(options.policy)
  var scripts = List<Script>()
  for position, file in options.scripts { scripts.push(read_script(position, file)) }

  trace = tracer.trace(promise, scripts) catch e {
    (site, reason) = match e {
      Unfollowable(each) => (each.site, "influence can't be followed through {each.what}")
      TooComplex(each) => (each.site, "the scripts are too complex to trace")
    }

    fail CannotCheck { message: "{scripts[site.script].path}:{site.line}: {reason}" }
  }

  // Nothing influences a decision that's misspelled, or that's made in a script that was left out.
  if promise.decisions.first_where(name => not trace.decisions_made.has(name)) is some(missing) {
    fail CannotCheck { message: "no script makes the decision {missing}" }
  }

  found = findings.judge_all(promise, scripts, trace.graph)
  io.write_stdout(report.render(promise, scripts, trace.graph, found)) catch e {
    fail CannotCheck { message: "the report is incomplete: {e}" }
  }

  findings.passes(found)
}

fn main() -> u8 {
  // Unless the command line is wrong or asks for help, the exit code is the check's answer.
  claim cli.read<Options>(_, _, _, _, _) called
  claim after cli.read<Options>(_, _, _, _, _) returned _ { check called }
  claim if check returned true { result == 0 }
  claim if check returned false { result == 1 }
  claim if check failed _ { result == 2 }

  options = cli.read<Options>("blindcheck") catch e { return cli.report(e) }
  has_passed = check(options) catch e {
    return io.report(2, "blindcheck: {system.unquoted_line(e.message)}")
  }

  if has_passed { 0 } else { 1 }
}
