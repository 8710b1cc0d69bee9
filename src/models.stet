// What the checker knows about Python's built-in functions and its standard library.

pub type Model =
  | output       // prints its arguments
  | log          // logs them
  | calculation  // gives a plain value that depends on all of its arguments
  | formatting   // the same, but it never raises
  | unchanged    // gives back what it was called on, as far as influence goes
  | settings     // gives input that its arguments only describe
  | query        // is like an unknown call, but doesn't change its arguments
  | unfollowable
  // The rest are each named for the function or the method that they model.
  | len
  | isinstance
  | sum
  | max
  | next
  | range
  | list
  | set
  | sorted
  | nlargest
  | iter
  | enumerate
  | zip
  | map
  | filter
  | groupby
  | combinations
  | product
  | tee
  | flatten
  | choice
  | sample
  | shuffle
  | sort
  | reverse
  | append
  | insert
  | extend
  | add
  | remove
  | index
  | count
  | dict
  | defaultdict
  | update
  | get
  | setdefault
  | pop
  | popitem
  | keys
  | values
  | items
  | duplicate
  | getattr
  | setattr
  | hasattr
  | vars
  | itemgetter
  | exit
  | dataclass
  | decorator
  | wraps
  | staticmethod
  | classmethod
  | property
  | namedtuple
  | replace
  | joinpath
  | abspath
  | format
  | strip
  | splitlines
  | open
  | read_csv
  | read_text
  | write_text
  | shelve
  | string_io
  | loads
  | reader
  | load
  | seek
  | print
  | write
  | writerow
  | writerows
  | dump
  | to_csv
  | log_handler
  | file_type
  | add_argument
  | partial
  | unknown

pub fn Model.is_lazy(self) -> Bool {
  self is :iter | :enumerate | :zip | :map | :filter | :keys | :values | :items | :groupby
    | :combinations | :product | :flatten
}

pub fn Model.regroups(self) -> Bool {
  self is :groupby | :combinations | :product | :tee | :flatten
}

pub fn Model.is_output(self) -> Bool {
  self is :output | :log | :to_csv | :add_argument | :print | :write | :write_text | :writerow
}

// Whether it raises for some values of its arguments, when they're of the right types.
pub fn Model.may_raise(self) -> Bool {
  self is :calculation | :query | :unknown | :max | :next | :remove | :index | :pop | :popitem
    | :getattr | :open | :read_text | :read_csv | :shelve | :load | :loads | :combinations
    | :product | :tee
}

// Whether it's a method that changes a built-in collection, and gives None.
pub fn Model.returns_none(self) -> Bool {
  self is :append | :insert | :extend | :add | :remove | :sort | :reverse | :update
}

// The most arguments that a model reads by position, and those that it reads by name. It's none if
// the model has a use for any.
pub fn Model.parameters(self, is_method: Bool) -> (Int, Text)? {
  match self {
    :reverse | :popitem | :keys | :values | :items => (0, "")
    :sort => (0, "key reverse")
    :duplicate => (if is_method { 0 } else { 1 }, "deep")
    :append | :extend | :add | :remove | :count => (1, "")
    :sorted => (1, "key reverse")
    :insert | :get | :setdefault | :pop | :isinstance => (2, "")
    :sum | :enumerate => (2, "start")
    :nlargest => (2, "key")
    else => none
  }
}

// Whether a call with no model changes what it works on, even if its result is used.
pub fn changes_subject(name: Str) -> Bool {
  name is "put" | "put_nowait" | "rotate" | "move_to_end" | "subtract"
    or name.ends_with("_update")
    or name.starts_with("heapq.heap")
    or name.starts_with("bisect.insort")
}

// Whether a call with no model is named as if it moved or removed the items of what it works on.
pub fn rearranges(name: Str) -> Bool {
  verb = verb_of(name).lower_ascii()
  "sort order rank shuffle rotate heap drop remove delete filter query".words()
    .any(word => { verb.contains(word) })
}

// What libraries call a parameter that takes a file or its path.
pub const file_keywords =
  "file filename filepath fname path f fp stream io database path_or_buf filepath_or_buffer"

// `name` includes the module, as in "math.floor".
pub fn of_function(name: Str) -> Model {
  package = package_of(name)
  if package is "math" | "decimal" | "fractions" { return :calculation }
  if name.starts_with("sys.stderr.") { return :formatting }
  if name == "os.write" { return :write }
  if package is "warnings" { return :log }
  if package is "pprint" { return :output }
  if package is "logging" {
    return if name.ends_with("Handler") or name.ends_with("basicConfig") {
      :log_handler
    } else {
      :log
    }
  }

  // What's reached through a module may be an object, as `sys.stdout` is.
  if name.cut_last('.').1 is some(method) {
    if of_method(method) is :read_text | :write_text | :log { return of_method(method) }
    if of_method(method).is_output() or method == "writerows" { return :output }
    if method is "close" | "flush" | "commit" { return :formatting }
  }

  match name {
    "print" => :print
    "display" | "IPython.display.display" => :output
    "int" | "float" | "abs" | "round" | "pow" | "divmod" | "chr" | "ord" => :calculation
    "repr" | "ascii" | "format" | "hash" | "json.dumps" => :formatting
    "functools.cache" | "functools.total_ordering" | "abc.abstractmethod" => :unchanged
    "argparse.ArgumentParser" => :settings
    "argparse.FileType" => :file_type
    "eval" | "exec" | "globals" | "locals" | "__import__" | "importlib.import_module" =>
      :unfollowable
    "runpy.run_path" | "runpy.run_module" | "sys._getframe" | "inspect.currentframe" =>
      :unfollowable
    "len" | "bool" => :len
    "isinstance" | "callable" | "id" | "type" => :isinstance
    "sum" | "any" | "all" | "statistics.mean" | "statistics.median" | "statistics.stdev" => :sum
    "min" | "max" => :max
    "next" | "heapq.heappop" => :next
    "range" => :range
    "list" | "tuple" => :list
    "queue.Queue" | "queue.LifoQueue" | "queue.SimpleQueue" | "queue.PriorityQueue" => :list
    "set" | "frozenset" => :set
    "sorted" => :sorted
    "heapq.nlargest" | "heapq.nsmallest" => :nlargest
    "iter" | "reversed" => :iter
    "enumerate" => :enumerate
    "zip" => :zip
    "map" => :map
    "filter" => :filter
    "itertools.groupby" => :groupby
    "itertools.combinations" | "itertools.combinations_with_replacement" => :combinations
    "itertools.permutations" | "itertools.pairwise" | "itertools.batched" => :combinations
    "itertools.product" | "itertools.zip_longest" => :product
    "itertools.tee" => :tee
    "itertools.chain.from_iterable" => :flatten
    "dict" | "collections.OrderedDict" | "types.SimpleNamespace" | "dataclasses.asdict" => :dict
    "collections.defaultdict" => :defaultdict
    "copy.copy" | "copy.deepcopy" => :duplicate
    "getattr" => :getattr
    "setattr" | "delattr" => :setattr
    "hasattr" => :hasattr
    "vars" => :vars
    "operator.itemgetter" | "operator.attrgetter" => :itemgetter
    "exit" | "quit" | "sys.exit" | "os._exit" | "os.abort" => :exit
    "contextlib.contextmanager" | "contextlib.asynccontextmanager" => :unfollowable
    "dataclasses.dataclass" => :dataclass
    "functools.lru_cache" => :decorator
    "functools.wraps" => :wraps
    "staticmethod" => :staticmethod
    "classmethod" => :classmethod
    "property" | "functools.cached_property" => :property
    "collections.namedtuple" => :namedtuple
    "dataclasses.replace" => :replace
    "super" => :unfollowable
    "pathlib.Path" | "pathlib.PurePath" | "os.path.join" | "posixpath.join" => :joinpath
    "str" | "os.fspath" | "os.path.abspath" | "os.path.realpath" | "os.path.relpath" => :abspath
    "os.path.normpath" | "os.path.expanduser" | "os.path.basename" => :abspath
    "open" | "io.open" | "codecs.open" | "gzip.open" | "bz2.open" | "lzma.open" => :open
    "os.open" | "os.fdopen" | "fileinput.input" => :open
    "pandas.read_csv" | "pandas.read_json" | "pandas.read_excel" => :read_csv
    "pandas.read_pickle" | "pandas.read_parquet" => :read_csv
    "shelve.open" | "dbm.open" => :shelve
    "io.StringIO" | "io.BytesIO" => :string_io
    "json.loads" | "csv.writer" | "csv.DictWriter" | "io.TextIOWrapper" => :loads
    "csv.reader" | "csv.DictReader" => :reader
    "json.load" | "pickle.load" | "yaml.safe_load" | "tomllib.load" => :load
    "json.dump" | "pickle.dump" | "yaml.dump" | "yaml.safe_dump" => :dump
    "functools.partial" => :partial
    else => :unknown
  }
}

// The type of what a method is called on is seldom known, so these go by name alone.
pub fn of_method(name: Str) -> Model {
  match name {
    "debug" | "info" | "warning" | "error" | "exception" | "critical" | "log" => :log
    "warn" | "fatal" => :log
    "print" | "echo" | "secho" => :output
    "writeheader" | "close" | "flush" | "commit" => :formatting
    "to_csv" | "to_json" | "to_excel" | "to_pickle" | "to_parquet" => :to_csv
    "add_argument" => :add_argument
    "exit" | "abort" => :exit
    "lower" | "upper" | "casefold" | "title" | "capitalize" | "swapcase" | "encode" => :formatting
    "startswith" | "endswith" | "find" | "rfind" | "removeprefix" | "removesuffix" => :formatting
    "isalpha" | "isdigit" | "isalnum" | "isupper" | "islower" | "isspace" | "isascii" => :formatting
    "istitle" | "isnumeric" | "isdecimal" | "isprintable" | "isidentifier" => :formatting
    "translate" | "expandtabs" => :formatting
    "format" => :format
    "format_map" | "join" | "ljust" | "rjust" | "center" | "zfill" => :formatting
    "strip" | "lstrip" | "rstrip" => :strip
    "decode" | "fileno" => :unchanged
    "joinpath" | "with_name" => :joinpath
    "resolve" | "absolute" | "expanduser" | "as_posix" => :abspath
    "execute" | "executemany" => :query
    "split" | "rsplit" | "partition" | "rpartition" => :range
    "splitlines" => :splitlines
    "shuffle" => :shuffle
    "sort" => :sort
    "reverse" => :reverse
    "append" | "appendleft" => :append
    "insert" => :insert
    "extend" | "extendleft" => :extend
    "add" => :add
    "remove" | "discard" | "clear" => :remove
    "index" => :index
    "count" => :count
    "update" => :update
    "get" | "get_nowait" | "__getitem__" => :get
    "setdefault" | "__setitem__" => :setdefault
    "pop" | "popleft" => :pop
    "popitem" => :popitem
    "keys" => :keys
    "values" => :values
    "items" => :items
    "copy" => :duplicate
    "_replace" => :replace
    "_asdict" => :dict
    "setter" | "deleter" => :unfollowable
    "open" => :open
    "read_text" | "read_bytes" => :read_text
    "write_text" | "write_bytes" => :write_text
    "seek" | "truncate" => :seek
    "read" | "readlines" => :load
    "write" | "writelines" => :write
    "writerow" => :writerow
    "writerows" => :writerows
    "readline" | "__next__" => :next
    else => :unknown
  }
}

// Whether it makes a command of the function that it's given, and runs that.
pub fn runs_once(name: Str) -> Bool { name is "typer.run" | "fire.Fire" | "absl.app.run" }

// Whether it's a base class that's known to leave its instances comparing by identity.
pub fn is_plain_base(name: Str) -> Bool {
  name is "object" | "ABC" | "Generic" | "Protocol"
    or name.ends_with("Error")
    or name.ends_with("Exception")
}

// Whether an instance of a class with this base is just the value that it's made from.
pub fn is_value_base(name: Str) -> Bool {
  name is "int" | "float" | "str" | "bytes" | "Decimal" | "Fraction"
    or name.ends_with("Enum")
    or name.ends_with("Flag")
}

// Whether it makes a collection, or a field's default, that has only what it's given.
pub fn makes_container(name: Str) -> Bool {
  name is "list" | "set" | "dict" | "collections.deque" | "collections.Counter"
    | "dataclasses.field"
}

// The position and the keyword of the argument that makes a collection drop its oldest items.
pub fn size_limit(name: Str) -> (Int, Str)? {
  if name == "collections.deque" { (1, "maxlen") } else { none }
}

// Whether a call with no model gives the items of all its arguments, one after another.
pub fn joins_arguments(name: Str) -> Bool { name == "itertools.chain" }

// A function's name without its module.
pub fn verb_of(name: Str) -> Str { name.cut_last('.').1 else name }

// The first part of a name such as "pandas.io.read_csv". A method's name has only one.
pub fn package_of(name: Str) -> Str { name.cut('.').0 }

// The library whose generator this module or function draws from.
pub fn shared_generator(name: Str) -> Text? {
  for library in ["random", "numpy.random", "secrets", "os.urandom", "uuid.uuid4"] {
    if name.strip_prefix(library) is some(rest) and (rest.is_empty() or rest.starts_with(".")) {
      return library
    }
  }

  none
}

pub fn makes_generator(verb: Str) -> Bool {
  verb is "Random" | "SystemRandom" | "default_rng" | "RandomState" | "Generator" | "PCG64"
    | "MT19937"
}

// Whether a call of this name is likely to use a generator, whatever it's called on.
pub fn is_draw(verb: Str) -> Bool {
  verb.starts_with("rand")
    or verb.ends_with("variate")
    or verb is "choice" | "choices" | "sample" | "shuffle" | "permutation" | "getrandbits" | "seed"
    or verb is "uniform" | "triangular" | "gauss" | "integers" | "normal" | "standard_normal"
      | "rvs"
}

pub fn is_seed(verb: Str) -> Bool { verb is "seed" | "setstate" | "set_state" }

// A generator's functions and methods. With more arguments, NumPy's `choice` may give many items.
pub fn of_draw(verb: Str, argument_count: Int) -> Model {
  match verb {
    "choice" if argument_count == 1 => :choice
    "sample" | "choices" | "permutation" => :sample
    "shuffle" => :shuffle
    else => :unknown
  }
}

// What a call with no model of its own does with files.
pub type FileUse =
  | nothing
  | unsure  // it may read or write any file that it's given
  | opens
  | reads
  | writes
  | copies   // or moves
  | removes  // or makes an empty one
  | finds    // tells whether one is there
  | lists    // tells which are there
  | measures

// `is_on_text` is whether it's a method of a text or a `Path`.
pub fn file_use(name: Str, is_on_text: Bool) -> FileUse {
  action = verb_of(name).lower_ascii()
  package = package_of(name)
  match action {
    "exists" | "isfile" | "is_file" => :finds
    "listdir" | "scandir" | "walk" | "glob" | "iglob" | "rglob" | "iterdir" => :lists
    "stat" | "getsize" | "getmtime" => :measures
    "rename" | "replace" => :copies
    "remove" | "unlink" | "touch" => :removes
    "copy" | "copy2" | "copyfile" | "copyfileobj" | "move" if package == "shutil" => :copies
    "system" | "popen" => :unsure
    "loads" | "dumps" => :nothing
    _ if is_on_text or package is "os" | "re" => :nothing
    "genfromtxt" | "fromfile" | "getlines" => :reads
    "parse" if package is "xml" | "lxml" => :reads
    "tofile" | "to_feather" | "to_hdf" | "to_xml" | "to_html" | "to_orc" | "to_stata" => :writes
    _ if ["read", "load", "scan_"].any(start => action.starts_with(start)) => :reads
    _ if ["save", "write", "dump", "export"].any(start => action.starts_with(start)) => :writes
    _ if ["open", "file", "connect", "workbook", "writer"].any(word => action.ends_with(word)) =>
      :opens
    else => :unsure
  }
}
