# Notes

## Rules that must always hold
1. If changing only a forbidden field can change a decision, that decision is never called clear, apart from [the limits in README.md](README.md#unfair-scripts-that-can-pass). That's so whether the field acts through:
   - a condition, an early exit or a sort
   - who's in a list of applicants, or their order
   - a file that the scripts write and read, or the order of random draws
   - a search for a value that holds the field, or such a key
   - what a decision's function does to the applicants that it's given, apart from the other decisions and the field itself that they carry
   - a cell that's read by position from a spreadsheet or a loaded table, if its file may not be listed in `inputs`
   - a column of a listed file, so long as the list is true
   - the rows of a data frame that it picks, a column that's picked along with others or read inside a function, or a frame's method
   - a choice between scored records or between two lists of scores, if the result is kept
   - a statement of SQL, or a group from `itertools`.
2. Merely printing never counts. That goes for the field, for picked columns (which may be saved too), for scored records in any order, and for the scores or ranks of applicants that the field has picked, whether they're dicts or objects.
3. An exception clears only the field and the decision that it names, and not a later decision that goes by that one. A check never passes if a forbidden field reaches a decision from a read that no exception covers.
4. A decision isn't reported merely because the field is beside what it uses. So a list of applicants, such as those admitted or a waiting list of the rest, isn't reported because its records carry or lack the field or another decision. Nor is a decision that reads a listed file's other columns at written-out positions.
5. Each affected pair shows a chain that really leads from the field to the decision, and no chain is shorter. An INFLUENCED pair first shows the shortest that no exception covers, and only shows another if that's strictly shorter. Each chain begins where the field is or may be read. Its last row names the decision, at a line that makes or changes it, or may do so.
6. A check that couldn't be finished never passes, whether a script couldn't be checked, the checker gave up or no script makes a decision. Whether it gives up doesn't depend on the machine.
7. The scripts are only read. They're never run.

## Other rules
These are the rules that neither SPEC.md nor README.md gives.

### The policy and the report
- A policy is refused if it or one of its inputs has an unknown member, or if a file's or a column's name is blank.
- A key or an attribute matches a field whatever its ASCII case. Variables and decisions match exactly.
- A field's verdicts don't depend on which other fields are forbidden.
- An exception's `script` is compared with the last part of each script's path, as that's given on the command line. It's refused if it's blank. One that matches no script gets no note.
- A data frame that a method makes in a script with its own exception, as `merge` and `fillna` do, still has its columns. So another script that uses all of it reads the field. What a method such as `sum` or `apply` works out doesn't (src/frames.stet lists those).
- If the first exception that covers an approved pair's chain has no reason, none is printed.
- A forbidden field that no script names gets a note, unless it's a listed column. The notes on listed files come after those, in the policy's order. Neither kind fails the check.
- A chain's length is the number of steps that are printed. Several may be on one line.
- In an expression that spans lines, a step is shown at the line that has its attribute, key or method, and otherwise at the line where it begins.

### Functions that are decisions
- What a decision's function is given includes its parameters' defaults, the attributes of `self` and of its class, and all that those hold. So do the items that a library hands back from any of that, as `itertools.chain` does.
- Among those, a record is whatever has the field or an `id`, holds the field or one record, or is an input's row or a list's item with parts of its own. What holds a list of records isn't one. If nothing is a record, each write under a name counts.
- A list of applicants is one that holds records or bare ids, at any depth. So is any other list that the function sorts or removes from, and doesn't add to. For a library's object, that's a call with a name such as `sort…` or `drop…`.
- What's done to the applicants outside the call isn't the function's work, but a list that it sorts in place keeps its earlier order for ties.

### What records carry
- A decision that's a list of applicants isn't influenced just because each has a `surname`. One that holds the surname bare, in a tuple, or in a field of another name in a record that the script built, is, even if that name is forbidden too.
- A decision that's a loaded table or a `Counter` covers what's written under any of its keys, at any depth short of a list's records.
- No decision includes the field or another decision that its records only carry. But one that's sorted, filtered or worked out by what they carry is influenced. That includes asking whether a record has it, but not asking for another field by name.
- Testing a record, as in `if a:`, counts its keys, unless it's a row from `csv.DictReader` or is written out with another key, and loses no key but a decision's.
- If a field decides whether a record gets a key that's neither a decision nor the field, such as `flag`, that influences a decision that holds the record. So does a key with the field's own name, if the decision is itself a dict that the script built.
- Whether a record has a field follows each way of setting it: by key, as an attribute, by `update` or by `|=`. One input may be the same record as another, unless both are read from files.
- Whatever picks a dict that only has decisions, to merge with a record by `**` or `|`, sets those decisions and doesn't pick the record.

### Searches, sets and keys
- In a set or a key, each field that a named tuple or a data class hashes counts, as well as those that it compares.
- A class that extends a library's, such as `TypedDict` or `BaseModel`, is taken to compare all of its attributes. That leaves out `object`, `ABC`, `Generic`, `Protocol` and exceptions.
- A record that compares a field named exactly `id` is told by that field alone, if all that it may equal in that search, set or dict were made at one place, and none is a copy or has been deep-copied. What's input, or loaded from a file, is from another place, and so is a plain tuple that meets a named one.
- That goes for a dict or a `SimpleNamespace` too, if it's written out with an `id` and no `**`. No record has an id once that's removed, or replaced by a constant.
- A set's order depends on each field that its records hash, even if they have an id. That isn't part of a decision that's the set itself, and `sorted` undoes it if its `key` just returns the id, alone or in a tuple.
- An input record, or an instance that compares by identity, that's looked for by `in`, `index` or `remove` only equals itself. But where they come from more than one source, or after a deep copy, it may be compared with a copy of itself, and that depends on its keys and on the decisions that it carries.
- An input record also differs from its copies in whatever else the scripts have written to it. All its fields count if its id has been removed or replaced by a constant, or if it's looked for among records from a different source, and one of the two is a file that the scripts didn't save. Records from several sources may still be looked for by `in` among a part of themselves, if the loop isn't adding to that part.
- An input may be an instance of one of the scripts' named tuples or data classes, if that has each attribute that's read from it. If the class has no id, the fields that it compares count.
- A function that makes records and is called from two places, as in `load("home.csv") + load("overseas.csv")`, is two places.

### Conditions, order and errors
- Conditions aren't evaluated, so both branches count, even if they do the same thing.
- Refusing bad data counts. `assert applicant["surname"]` is an early exit, so it influences each decision that comes after it.
- A tie counts. Python's sort is stable, so a list that's sorted by surname and then by score still breaks its ties by surname.
- A sort whose `key` may be None compares its items themselves too, if they're tuples or lists.
- A loop's order influences what one turn passes to another, even a running total. `sum`, `len` and `in` don't depend on the order.
- A function that's given to `map`, `filter`, a sort or a library is a loop's body, if it changes anything that it didn't make.
- An iterator's changes depend on whatever decides how far it's read. `any`, `all`, `next`, `zip`, `in` and an unknown library may all stop early. In a loop, it sees what the earlier turns changed, apart from files.
- A cached function's result and its changes depend on all its arguments, even one that it doesn't use.
- A write to a record or a list adds to what it may hold, and never clears an earlier influence.
- An operation that may raise is an early exit inside a `try` that carries on afterwards. If that catches `KeyError`, so is reading a field that may be missing, unless it's only being printed. If it catches `TypeError`, so is passing a record by `**`, and if it names `NameError`, so is reading a variable. If it catches `ValueError`, so is giving a `csv.DictWriter` a record to which the scripts add a key, unless that's sure to be among its columns or it ignores extra keys.
- A `try` may carry on unless each handler ends with a `raise` or an `exit`, and can't be left by `return`, `break` or `continue`. A `finally` that can be left that way catches everything.

### Libraries
- An unknown library call's result depends on all of its arguments, and on each field that their text or their keywords name, even in one piece of a text that's been put together. If the result is thrown away, the call may have changed them. The calls that change a heap, a queue, a deque or a set do so either way.
- What `itertools` groups, pairs or copies are the same records, and so may be the items of an unknown call's result, at any depth. Which records meet in a group or a pair depends on their order.
- A method that's named like a list's or a dict's may be a library's own. If it's given other arguments than the built-in one takes, or the result of one such as `sort` or `add` is used, then all of its arguments count.

### Queries
- A field that a `SELECT` only fetches counts once it's read by name or position, or its row is used whole. With `*`, any position may be any field. It counts at once with `DISTINCT`, `UNION` or the like, or if the query is ordered or grouped by a column's number. But `SELECT DISTINCT *` is judged as `SELECT *` is, apart from the `len` of its rows.
- A query's comments are ignored. After `WITH`, its columns are the main `SELECT`'s, and a field that's named before that counts at once.
- A `row_factory` may make the rows of any query. If it reads the cursor's `description`, it's taken to pair each cell with its name, and only a written-out position counts.

### Spreadsheets and loaded tables
- A spreadsheet is known by its library (src/grids.stet lists them), by a method that only a sheet has, such as `iter_rows`, by a link to Google Sheets, or by a parameter or an attribute with a name such as `sheet` or `workbook`. One that's made empty by `Workbook()` isn't input.
- Going through a sheet's row, slicing it, searching it or using it whole counts as reading every field, and so does a method of a sheet that isn't known. Counting rows, picking one and writing to a cell don't.
- A cell is paired with its heading when it's stored under a key that also comes from going through a row, or by a named tuple or a data frame that's made from one. `row[heading.index("grade")]` is a read by name too. So is `"grade" in heading`, if the scripts read that key from a paired row.
- Using a paired row whole, or by a key that can't be worked out, counts as reading every field.
- Names that a script pairs with an unlisted sheet's row, as in `dict(zip(["id", "name", "grade"], row))`, only tell the columns apart if they include the forbidden field.
- A loaded table's row that's picked by position and then read by name is no read by position, but a use of all of a data frame's `values` is.
- An unknown call gives a table if it's given a name such as `list.csv`, or if it's named like `load…` or `read…` and given a computed name. src/frames.stet lists the formats, and the libraries that load something else.
- A data frame's `index_col`, given by position, counts if a script has a name that may use the index, such as `sort_index` or `loc`.

### Files
- File names are compared exactly, and both `/` and `\` end a folder's name. A name that's put together from pieces, such as `STEM + ".csv"`, isn't written out.
- Standard input, and a file that an unknown library or a caller has opened, may have any name.
- Searching, counting or cutting a file's text, or one of its lines, counts as reading every field, or every column if the file is listed. Parsing it as JSON, YAML or CSV doesn't.
- An open file is read wherever it's used, and a loop reads its file as it begins.
- Making, emptying, moving or removing a file is a write. Asking whether a file is there, or listing a folder, only sees writes of that kind.
- An unknown library call may read each file that it's given, whether open or by a name such as `list.csv`, and may write it if the result is thrown away, or if it's open to write. One with a name such as `load…`, `save…` or `connect` may take any text as a path.
- Saving a library's object, such as a workbook, writes all that's been put in the objects that were got from it, or that it was made from.

### Random draws
- A loop's order affects the draws that come after the loop, unless its own draws are all `random` or `uniform`, or are all the same call with constant arguments.
- The generators that one line makes with no seed count as one, since they all draw from the system.
- A seed undoes the earlier draws for the rest of its block, if it's sure which generator it's for. Each script starts its generators afresh.
- A call with a name such as `randint` or `sample`, on something that the scripts aren't seen to make, may draw from the shared generators. A library that's given a generator may draw from it.

### Calls and imports
- A function that nothing calls is checked as if it were called on unknown input, many times, after the last script. A `main` that nothing calls is run in its script's turn, and only again if there's another such function.
- A library that's given a function may call it many times, so one call may read a file that another wrote. A command runs once: that's a function decorated with `command`, or given to `typer.run`, `fire.Fire` or `absl.app.run`.
- A function's calls are traced separately from its first 200 places, and together after that.
- An import finds each given script whose full path ends with the module's name, wherever the checker is run from. A relative one also sees the `__init__.py` of each package that it's in. It skips the script's `if __name__ == "__main__"` block, which runs in the script's own turn.
- A module that reads a file as it's imported reads it again for each script that imports it.
- These are refused: `eval`, `exec`, `globals`, `locals`, `sys.modules`, importing by a computed name, metaclasses, property setters, a script's own context managers, a `yield` whose value is used, special methods other than those that construct, call, compare, hash or format, and code that's nested more than some 80 deep.

### Scored records
- Whatever picks between records whose scores were set at different places, or between a scored record and an applicant's that has none, influences the score if the result is kept. The same goes for any other decision.
- It's kept if it, a copy of it or the score that's read from it is put in a list, a record, a file or a query's parameters, or is returned by a function that nothing calls. That includes a number that's worked out from the score by arithmetic, apart from `%`. A variable, a tuple, a text, a comparison and the arguments of a `print` don't keep it.
- Two lines that put different scored records in one place, in the same loop, are a choice too. So is a line that gives an applicant's record a scored part, or puts a band under an `id`.
- To pick among the records of one list of applicants is no such choice. Those have the field or an `id`, hold what does, or were made in a loop over such records. Any other scored record is a band, and so is one that's written out in a list of them, unless that has the field's value and isn't searched for each row of an input. So are the records that one turn of a loop makes from plain values.
- A scored record that's looked up by a key is a band, unless it has an `id` that isn't written out, or has the field and is looked up by the column that it was filed under. A position that's worked out from plain numbers, or from the records' own fields, only picks among them. Going through a table's own keys looks nothing up.
- Whatever picks between items of two lists, or picks which list is read, is a choice if their scores may differ. Copies that have their originals' scores don't differ. Once what's picked has been gathered in one list, that's a list of applicants.
- Two lists may differ if one loop over plain values has made both, or if one is a deep copy and a score is set twice. A loaded list has scores if a script reads one from it, or has written any to its file.
- When the records of two lists are put in one list or table, whatever has filtered either is a choice if they're for the same applicants. They are if the table is by `id`, if one record is made in a loop over the other, or if both are made in loops over the same list that have no `if` or `try`.
- An applicant's score that a field has picked counts if it's put under an id, beside one, or in a record of another list, unless the field has picked that id or record too.
- An object that the scripts don't score, such as a library's result, is a band unless it has the field or an `id`. Whatever picks a module counts for its variables at once.
- A property that's a decision is read as if it were stored, and may go by any of its object's attributes. But whatever picks the object, or leads to the read, counts if reading it changes anything, or if it's cached and the object is changed afterwards.

### Statements of SQL
- `UPDATE`, `INSERT`, a generated column and a `SELECT`'s `AS` make the decision that a column is named for, in any ASCII case. Only fetching that column, or copying it to a new table or view, doesn't.
- It goes by the column's own value or parameter, by what picks the statement's rows, by whether it's run, and by all that's put into its text. An `ORDER BY` only counts if the rows are cut short or numbered.
- A decision's column that may be from a joined table, and not the first, goes by what joins them.
- What a statement puts in any column reaches the later statements and rows that use it, whether or not its result is used. So does whatever adds or removes a table's rows. A table is known by its name alone.
- A value whose column isn't known may be in any of them, unless it's a named parameter or a field's own value, which goes in the column of that name.

### Data frames
- A write to whole rows, or to a column that can't be worked out, may change each decision that's a column of that frame, or of one that it was made from. So may `mask`, `where` and `eval`, in place. Any other call that may change a frame reaches the later reads of its columns, and each decision that's been set there by key.
- `insert`, and an `eval` whose lines are written out and each set a column, go by just the columns and variables that they use. An `eval` of a text that's put together uses the whole frame.
- `mask`, `where`, `fillna`, `add` and the like (src/frames.stet lists them) change each decision among the frame's columns, by their arguments. `transform`, `rank` and the like also go by what has grouped, picked or sorted its rows.
- A column that's given a decision's name makes that decision, as by `rename`, `to_frame`, `name=` or `columns`. Naming an input's own rows, or cells that are that decision already, doesn't.
- A merge or a join carries the applicants' decisions along, and looks up the other frame's by its keys, unless one of those is `id`. The applicants' frame is the one that's loaded and not written out, or else the one that's seen to have an `id`, or else the left one (the right, with `how="right"`). With no keys, it goes by all the other frame's columns.
- A decision that no script sets, and that's read from a merge with an unlisted file, may be from that file.
- A write by a label may add a row, unless the label comes from the frame's own `index`. That counts for the frame's length and its index, and for a use of all of it. The row is blank in the other columns, so it counts for those too, unless the script's own words show that the label is the frame's: it's from its `idxmax` or `idxmin`, or from a loop over its `index`, `iterrows`, `itertuples` or `items`, or it counts the rows of a whole loaded frame with no `index_col`, by `range(len(…))` or `enumerate`.
- Rows that a condition picks are a copy of the frame, as are the results of `assign` and of a `groupby` on named columns. Those only go by the columns that they read. A condition is a comparison, or a call such as `isin` (src/frames.stet lists them). Any other computed key may be a column's name.
- A keyword that's a decision covers whatever picked the rows of the frame that the call is on, or is given by position. That includes the columns that it's grouped by, and an earlier method that used all of it, such as a sort or a merge, or a `groupby` on a frame that isn't seen to come from pandas. A keyword of `agg` also covers the column that it's called on.
- A frame that's loaded from an unlisted file holds every field, whether or not a script reads it by a written-out key. That goes for any `read…`, `load…` or `scan_…` of a library that makes frames, unless a query or a list of names picks its columns, and for any loaded table whose `columns` are used. Its `collect`, `compute` and `to_pandas` only copy it.
- An attribute of picked columns that isn't one of them is a use of all of them, unless it's one such as `shape` or `plot`.
- A keyword's function is given what the method is called on, the call's positional arguments and the earlier keywords' columns. One that's beside a column's name, as in `score=("grade", f)`, is only given that column.
- `assign` is only a copy if it's called on something that's seen to come from a frame. Otherwise each of its functions may see all of its keywords.
- A library's member that's given as a frame's keyword, or for its rows in `loc`, is taken for a function that uses the whole frame, unless its name has a capital letter or is one such as `nan`. So is an attribute with a name such as `predict`.
- A decision that's a table of several picked columns only carries them, as it would the whole table's. A list of one name reads that column.
- Several columns that are set at once each depend on all of the frame that they're set from.
- A list of names can be worked out if all its items are written out, directly or through variables, however it's put together. It then has each name that it may ever have had.
- Any other key that comes from input or from a library may be such a list, unless it's a condition or one name from the frame's heading.
- A frame's method with a name such as `to_…`, `info` or `plot` doesn't change it, and `display` is printing.

### Listed files
- A position is written out if it's a number, directly or through variables. It may also be looked up by name, in the heading or in a script's own list of names.
- A copy of a row keeps its columns apart if it's made by `list`, `tuple`, `copy`, `map`, a comprehension with no `if`, or a loop that only appends to a new list. So do `f(*row)` and `zip(*rows)`.
- Cells have moved once any is removed, inserted or reordered, or the row is given to an unknown library that may change it. Adding cells at the end moves none, but a position from the end may then be any later column.
- A workbook's columns have moved, on all its sheets, after a call such as `delete_cols`. Any listed file's have after an unknown call is given its name and the result is thrown away.
- A decision that holds a slice of a row, a row that's been worked out cell by cell, a file's whole text or a one-column file's lines holds those columns. So does one that is itself a line, a paired row, or a row that's been copied item by item.
- `len(row)` and `if row:` read no column. A row with an `id` column that's looked for among the same rows only equals itself. Any other search for a row reads every column.
- A row is paired with the heading, or with a script's own names, by one `zip` or one index, and only if neither has moved and both have the same columns. Otherwise each key may be any column. So may each of the names in a `fieldnames` that isn't written out.
- A key matches a listed column or a script's own name if they only differ in ASCII case, spaces and punctuation. A key that matches none may be any column, unless the script has already set it, or the record comes straight from `csv.DictReader`, JSON or `dict(zip(heading, row))`.
- Only openpyxl's and xlrd's numbers for columns are worked out. An address may have a row that's computed, as in `f"C{row}"`. Any other computed key of a sheet may be any column, unless it comes from `range` or `enumerate`.
- What's written to any cell of a listed workbook reaches each later read of its cells, apart from what goes to a sheet that the scripts add.
- A listed JSON file's items are rows if it's a list. A position under one of its keys can't be worked out. A computed name that's parsed as JSON isn't taken for a listed file with a name such as `list.csv`.
- A file that's copied, renamed or saved over another may then have the columns of either. An unknown call whose result is thrown away may fill each file that it names from the others, and another program may reorder a file by any column.
- An unknown library's result from a listed file counts as every column, unless it's read by name or used as a path.
- Listing a database doesn't change how its queries are judged, and an online sheet can't be listed.
- A script writes out a file's name if one of its texts is that name, or a path that ends with it.
