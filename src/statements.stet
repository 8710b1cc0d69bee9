part of tracer

fn Tracer.run(edit self, block: [Statement]) {
  for statement in block {
    match statement.form {
      :evaluate(expression) => _ = @evaluate(expression)
      :assign(targets, source) => {
        value = @evaluate(source)
        for target in targets { @assign(target, value) }
      }
    }
  }
}

fn Tracer.assign(edit self, target: Expression, value: Value) {
  match target.form {
    :variable(name) => @assign_variable(target.site, name, value)
    else => panic("Python allows no other target")
  }
}

fn Tracer.assign_variable(edit self, site: Site, name: Str, value: Value) {
  assigned = value.after(@step(site, :assigns(name), value.influences))
  @decide(name, assigned)
  @frame.variables[name] = Frozen.of(assigned)
}
