part of tracer

fn Tracer.run(edit self, block: [Statement]) {
  for statement in block {
    if @frame.is_reachable { @execute(statement) }
  }
}

fn Tracer.execute(edit self, statement: Statement) {
  site = statement.site
  match statement.form {
    :evaluate(expression) => _ = @evaluate(expression)
    :assign(targets, source) => {
      value = @evaluate(source)
      for target in targets { @assign(target, value) }
    }
    :branch(branches, otherwise) => @run_if(branches, otherwise)
    :while_loop(branch, otherwise) => @run_while(site, branch, otherwise)
    :break_loop => @leave(site, :broke)
    :continue_loop => @leave(site, :continued)
  }
}

fn Tracer.assign(edit self, target: Expression, value: Value) {
  match target.form {
    :variable(name) => @assign_variable(target.site, name, value)
    else => panic("Python allows no other target")
  }
}

fn Tracer.assign_variable(edit self, site: Site, name: Str, value: Value) {
  assigned = value.after(@effect(site, :assigns(name), value.influences))
  @decide(name, assigned)
  @frame.variables[name] = Frozen.of(assigned)
}
