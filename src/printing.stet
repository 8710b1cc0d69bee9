// Whether the present step is only there to work out what's printed, which never counts.
part of tracer

type Printing {
  // It's written in the arguments of a `print`, or in a comprehension there. So what it builds is
  // thrown away, and nothing that it picks is kept. That ends at a function that they call, which
  // may keep what it likes.
  directly: Bool = false,

  // It's in those arguments, or in any function that they call. So a field that's missing, or a
  // dict that's merged, is only part of the printing. That ends at a `try`, which may act on the
  // error, and at a shared scope, whose body stands for other calls too.
  at_any_depth: Bool = false,
}

const in_print = Printing { directly: true, at_any_depth: true }

fn Printing.in_function(self) -> Printing { Printing { ..self, directly: false } }

fn Printing.in_try_or_shared_scope(self) -> Printing { Printing { ..self, at_any_depth: false } }

// Traces the code with this in place of the present state, which is then put back.
inline fn Tracer.with_printing<T>(
  edit self,
  printing: Printing,
  code: fn(edit Tracer) -> T fails TooComplex,
) -> T {
  outer = replace(edit @printing, printing)
  result = code(edit self)
  @printing = outer
  result
}
