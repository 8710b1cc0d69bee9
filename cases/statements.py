## surname -> score: a statement is all that makes the decision
db.execute("UPDATE marks SET score = score + 5 WHERE surname < 'M'")  # ends here

## undecided: fetching a column doesn't
print(db.execute("SELECT score FROM marks").fetchall())

## surname -> rank, postcode -> bursary: each column goes by its own value
for a in applicants:
    db.execute("INSERT INTO offers (rank, bursary) VALUES (%s, %s)", [a["surname"], a["postcode"]])

## surname -> score, surname -> rank: a column carries its influence to the next
db.execute("UPDATE marks SET score = length(surname)").fetchall()
rank = db.execute("SELECT id FROM marks ORDER BY score").fetchall()

## surname -> score: the field is stored under another name
for a in applicants:
    db.execute("INSERT INTO marks (id, name) VALUES (?, ?)", (a["id"], a["surname"]))
db.execute("UPDATE marks SET score = 5 WHERE name < 'M'")

## surname -> score: a table's columns are copied to another
db.execute("UPDATE marks SET bonus = length(surname)")
db.execute("CREATE TABLE final AS SELECT * FROM marks")
db.execute("UPDATE final SET score = bonus")

## surname -> score: a helper removes some of the rows
def run(sql):
    return db.execute(sql).fetchall()
run("DELETE FROM marks WHERE surname < 'M'")
score = [row[0] for row in run("SELECT grade FROM marks")]

## surname -> score: the table's name is computed
db.executemany(f"INSERT INTO {table} (id, score) VALUES (?, ?)", [(a["id"], a["surname"]) for a in applicants])

## postcode -> score: a column is generated
db.execute("ALTER TABLE marks ADD COLUMN score AS (grade + (postcode = 'B8'))")

## clear: the field is stored in a table whose columns aren't known
for a in applicants:
    db.execute("INSERT INTO marks VALUES (?, ?, ?)", (a["id"], a["surname"], a["grade"]))
db.execute("UPDATE marks SET score = grade")

## clear: the scores are stored in alphabetical order
for a in sorted(applicants, key=lambda a: a["surname"]):
    db.execute("INSERT INTO marks (surname, score) VALUES (?, ?)", (a["surname"], a["grade"]))

## clear: another table's rows are picked by the field
db.execute("INSERT INTO letters (id) SELECT id FROM marks WHERE surname < 'M'")
db.execute("UPDATE marks SET score = grade WHERE id > 0")
