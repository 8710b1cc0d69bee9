// What the checker knows about libraries that load tables, such as pandas and NumPy.
import ./file_names { Names }
import ./models { FileUse }
import ./sql_tokens
import ./values { Shape }

const table_extensions = "csv tsv txt dat xls xlsx xlsm xlsb ods npy parquet feather"
const other_loaders = "yaml toml tomli pickle dill joblib torch xml lxml dotenv plistlib cv2"

pub fn makes_frames(package: Str) -> Bool { package is "pandas" | "polars" | "dask" | "pyarrow" }

pub fn makes_tables(package: Str) -> Bool { makes_frames(package) or package == "numpy" }

pub fn is_table_file(name: Str) -> Bool {
  name.lower_ascii().split('.').list()[1..].any(each => table_extensions.words().has(each))
}

// Whether an unknown call gives a table, from one of these files.
pub fn loads_table(package: Str, use: FileUse, files: Names) -> Bool {
  if use is not :unsure | :opens | :reads or other_loaders.words().has(package) { return false }

  files.any(file => match file {
    some(name) if is_table_file(name) => true
    some(_) => use is :reads and makes_tables(package)
    none => use is :reads
  })
}

// What an attribute of a table is.
pub type Attribute =
  | cells    // all of them, without their names
  | indexer  // it takes positions
  | heading
  | other   // of the table as a whole
  | column  // or anything else that isn't known

pub fn of_attribute(name: Str) -> Attribute {
  match name {
    "values" | "T" => :cells
    "iloc" | "iat" | "rows" | "data" | "flat" => :indexer
    "columns" => :heading
    "loc" | "at" | "str" | "dt" | "index" | "shape" | "size" | "empty" | "dtypes" | "height"
      | "ndim" => :other
    else => :column
  }
}

// What an attribute is, if its keys are the table's own.
pub fn indexer(name: Str) -> Shape? {
  match name {
    "loc" | "at" => :by_label
    "iloc" | "iat" => :by_position
    else => none
  }
}

// Whether an attribute of a data frame tells which rows it has.
pub fn counts_rows(name: Str) -> Bool { name is "index" | "shape" | "size" | "empty" }

// Whether a built-in function gives a column, if it's given columns.
pub fn works_by_cell(name: Str) -> Bool { name is "round" | "abs" | "pow" | "sum" }

// Whether a call on a data frame or a column gives a condition on its rows.
pub fn gives_mask(name: Str) -> Bool {
  name is "isin" | "between" | "isna" | "notna" | "isnull" | "notnull" | "duplicated" | "any"
    | "all" | "eq" | "ne" | "lt" | "le" | "gt" | "ge" | "contains" | "startswith" | "endswith"
}

// Whether it gives a whole column, which has to be a condition if it's used to pick rows.
pub fn may_give_mask(name: Str) -> Bool {
  gives_mask(name) or name is "apply" | "map" | "fillna" | "match" | "fullmatch"
}

// Whether a data frame's method gives some of its rows, under the labels that they had.
pub fn keeps_labels(name: Str) -> Bool {
  name is "copy" | "query" | "dropna" | "head" | "tail" | "sort_values" | "nlargest" | "nsmallest"
}

// Whether a data frame's method works out something else from its columns.
pub fn sums_up(name: Str) -> Bool {
  name is "sum" | "mean" | "median" | "max" | "min" | "prod" | "std" | "var" | "count" | "nunique"
    | "any" | "all" | "idxmax" | "idxmin" | "duplicated" | "size" | "apply" | "dot" | "eval"
}

// Whether a data frame's method only shares its name with a built-in type's.
pub fn has_own_method(name: Str) -> Bool { name is "count" | "add" | "items" | "join" }

// Whether a data frame's method only prints or saves it.
pub fn only_shows(name: Str) -> Bool {
  name.starts_with("to_")
    or name.starts_with("write_")
    or name is "info" | "describe" | "plot" | "hist"
}

// Whether a data frame's method may overwrite the rows that a condition picks.
pub fn overwrites_rows(name: Str) -> Bool { name is "mask" | "where" | "eval" }

// How a data frame's method changes the cells of every column.
pub type Change =
  | by_arguments
  | tidies       // the same, but it leaves most of them alone
  | across_rows  // by the other rows, or those of each group

pub fn of_change(name: Str) -> Change? {
  match name {
    "mask" | "where" | "clip" | "combine" | "combine_first" | "add" | "radd" | "sub" | "subtract"
      | "rsub" | "mul" | "multiply" | "div" | "divide" | "truediv" | "floordiv" | "mod" | "pow" =>
        :by_arguments
    "fillna" | "replace" => :tidies
    "transform" | "rank" | "cumsum" | "shift" | "diff" | "ffill" | "bfill" => :across_rows
    else => none
  }
}

// A line that a data frame's `eval` is given. It may set a column, from others and from variables.
pub data Formula { column: Text?, columns: List<Text> = [], variables: List<Text> = [] }

pub fn formulas(text: Str) -> List<Formula> {
  // Apart from these marks, it has the same tokens as SQL.
  plain = text.replace("\"", "'").replace("[", "(").replace("-", "+").replace(":", ",")
  plain.lines().filter(line => not line.is_blank()).map(line => {
    tokens = sql_tokens.of(line)
    is_setting = tokens.get(1)?.word == "=" and tokens.get(2)?.word != "="
    var formula = Formula { column: if is_setting { some(copy tokens[0].written) } else { none } }
    for at in (if is_setting { 2 } else { 0 })..tokens.size {
      token = tokens[at]
      is_column = token.kind is :name
        and token.word is not "and" | "or" | "not" | "in" | "true" | "false"
        and token.word.to_float() is none
        and tokens.get(at - 1)?.word != "."
        and tokens.get(at + 1)?.word != "("
      if is_column { formula.columns.push(token.written) }
      if token.kind is :parameter { formula.variables.push(token.written) }
    }

    formula
  })
}

// Whether a library's member isn't named as a constant is.
pub fn may_be_function(name: Str) -> Bool {
  name == name.lower_ascii() and name is not "nan" | "inf" | "pi" | "e"
}

// Whether an attribute is named as a model's method that takes a data frame is.
pub fn is_model_method(name: Str) -> Bool {
  name is "predict" | "predict_proba" | "decision_function" | "transform" | "fit_transform"
}

// Whether a data frame's method gives rows that are read by position.
pub fn gives_rows(name: Str) -> Bool {
  name is "to_numpy" | "to_records" | "itertuples" | "tolist" | "to_list" | "rows" | "row"
}

// Whether a data frame's method gives its rows as they are, going only by the columns that it
// names.
pub fn keeps_rows(name: Str) -> Bool {
  name is "head" | "tail" | "sort_values" | "nlargest" | "nsmallest" | "iterrows" | "to_dict"
    | "to_dicts"
}

// Whether a loader's option takes a list for some other purpose than to name the columns.
pub fn takes_other_list(option: Str) -> Bool {
  option is "usecols" | "index_col" | "parse_dates" | "na_values" | "skiprows" | "converters"
}

// Whether a call that's given a file's name is sure not to give its contents.
pub fn only_names_file(package: Str, name: Str) -> Bool {
  package is "click" | "typer" or name == "connect"
}

// Whether a table's method takes a column's position.
pub fn picks_column(name: Str) -> Bool { name is "take" | "to_series" | "column" | "item" | "nth" }

// Whether an attribute or a method of this name may look at a data frame's index.
pub fn may_use_index(name: Str) -> Bool {
  name.contains("index") or name.starts_with("idx") or name is "loc" | "at" | "items" | "to_dict"
}

test formulas {
  "a == 1" => [Formula { column: none, columns: ["a"], variables: [] }]
  "\n a = `B c`--abs(d.dt.year) * 1.5 + @e\nf = g in [\"h\"]" => [
    Formula { column: "a", columns: ["B c", "d"], variables: ["e"] },
    Formula { column: "f", columns: ["g"], variables: [] },
  ]
}

test is_table_file {
  "a.csv"    => true
  "A.CSV.gz" => true
  "csv"      => false
  "a.json"   => false
}
