part of tracer

fn Tracer.evaluate(edit self, expression: Expression) -> Value {
  site = expression.site
  match expression.form {
    :nothing => Value {}
    :text(text) => values.of(:text(text))
    :number(number) => values.of(:number(number))
    :variable(name) => @read_variable(site, name)
    :computed(parts) => @compute(parts)
    :named(target, source) => {
      value = @evaluate(source)
      @assign(target, value)
      value
    }
    :choice(test, choices) => @choose(test, choices)
    :short_circuit(operands) => @short_circuit(operands)
  }
}

fn Tracer.compute(edit self, parts: [Expression]) -> Value {
  var causes = Influences()
  for operand in parts { causes.add_all(@evaluate(operand).influences) }

  values.scalar(causes)
}

fn Tracer.read_variable(edit self, site: Site, name: Str) -> Value {
  value = if @frame.variables.get(name) is some(held) { held.value } else { values.of(:scalar) }
  value.influenced_by(@field_read(site, name))
}
