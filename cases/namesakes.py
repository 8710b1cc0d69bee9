## surname -> rank: a priority queue gives its items back in surname order
import queue
waiting = queue.PriorityQueue()
for a in applicants:
    waiting.put((a["surname"], a["id"]))
rank = [waiting.get()[1] for _ in applicants]

## surname -> rank: places are taken from a queue in surname order
import queue
places = queue.Queue()
for n in range(100):
    places.put(n)
for a in sorted(applicants, key=lambda a: a["surname"]):
    a["rank"] = places.get()

## surname -> score: a tie-break is hashed from the surname
import hashlib
digest = hashlib.sha256()
digest.update(applicant["surname"].encode())
score = digest.hexdigest()

## surname -> score: a table's add gives a sum
score = grades.add(table["surname"].str.len())

## surname -> rank: a library's sort is given a column
rank = [a["id"] for a in db.applicants.find().sort("surname")]

## postcode -> bursary: a service is asked by keyword
bursary = session.get(URL, params={"area": applicant["postcode"]}).json()

## surname -> score: a function's argument is given by name
import statistics
score = statistics.mean(data=[len(a["surname"]) for a in applicants])

## surname -> score: a hook makes the records as they're loaded
import json
rows = json.load(open("applicants.json"), object_hook=lambda d: {"extra": len(d["surname"])})
score = [row["extra"] for row in rows]

## surname -> admitted: a table is indexed by the field
import pandas
table = pandas.read_csv("applicants.csv", index_col="surname")
admitted = table.index < "M"

## surname -> rank: a push whose result is used still changes the heap
import heapq
heap = []
[heapq.heappush(heap, (a["surname"], a["id"])) for a in applicants]
rank = heap[0][1]

## surname -> score: a record is changed after it's been pushed
import heapq
heap, entry = [], {"extra": 0}
heapq.heappush(heap, (1, entry))
entry["extra"] = len(surname)
score = heap[0][1]["extra"]

## surname -> score: a deque only keeps the last few
from collections import deque
last = deque(maxlen=3)
for a in sorted(applicants, key=lambda a: a["surname"]):
    last.append(a["grade"])
score = sum(last)

## clear: a setting is read with a fallback
import configparser
settings = configparser.ConfigParser()
for a in applicants:
    print(a["surname"])
    a["score"] = a["grade"] * settings.get("weights", "grade", fallback=1)

## clear: a hook's records only carry the field
import json
from types import SimpleNamespace
rows = json.load(open("applicants.json"), object_hook=lambda d: SimpleNamespace(**d))
print([row.surname for row in rows])
score = [row.grade for row in rows]
