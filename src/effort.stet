// How much work the tracing has done. It's counted and not timed, so that whether the checker gives
// up doesn't depend on the machine.
//
// It's a port so that the helpers that only read, where most of the time goes, can count too.

// What a check may cost. The large scripts that README.md times take up to 60% of it.
pub const limit = 40_000_000_000

// Each cost is roughly in nanoseconds on an ordinary machine. slow/hard_scripts.py tries them.
pub table Work | cost: Int {
  shape        | 11  // of a value, compared with another's
  influence    | 6   // the same
  copied       | 25  // either of those, added to a value
  object       | 10  // picked out of a value
  input        | 5   // gathered from an object
  step         | 500
  link         | 20
  variable     | 20  // copied or merged
  letter       | 20  // of a text that a library is given
  token        | 500  // of a statement in SQL, or a letter of one that's parsed
  scan         | 20  // an item of any other collection that grows with the scripts
  search       | 2  // a step or a link, in the search for one chain
  kept         | 1500  // a step, a link or the like. It's far more than its time, to limit the memory
  column       | 20000  // of a data frame, copied to another. The same goes for this
}

pub port Effort {
  note(work: Work, count: Int)
  is_used_up() readonly -> Bool
}

pub data Budget { left: Int }

pub Budget is Effort {
  fn note(edit self, work: Work, count: Int) { @left -= work.cost * count }

  fn is_used_up(self) -> Bool { @left < 0 }
}
