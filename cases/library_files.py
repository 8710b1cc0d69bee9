## surname -> rank: a table that pandas saves in that order
import pandas as pd
table.sort_values("surname").to_csv("work/list.csv")
rank = pd.read_csv(path)["id"]

## clear: the same under another name, or only as text
import pandas as pd
table.sort_values("surname").to_excel(folder / "door.xlsx")
print(table.sort_values("surname").to_csv())
rank = pd.read_csv("marks.csv")["id"]

## surname -> rank: a library whose functions are named for saving and loading
import numpy as np, sys
np.savetxt(sys.argv[1], [a["id"] for a in sorted(applicants, key=lambda a: a["surname"])])
rank = np.loadtxt(sys.argv[2])

## surname -> rank, postcode -> rank: a library that's given a file's name
import tools
tools.keep(sorted(applicants, key=lambda a: a["surname"]), "work/list.csv")
rank = tools.fetch("./list.csv")

## clear: the same with another name
import joblib, tools
tools.keep(sorted(applicants, key=lambda a: a["surname"]), "door.csv")
joblib.dump(tools.by("surname"), "door.pkl")
rank = joblib.load("marks.csv")

## clear: a library that's given no file
import json, mail, records, sys
for a in applicants:
    mail.send("office@example.org", a["surname"])
    records.save(a)
rank = json.load(open(sys.argv[1]))

## surname -> rank: an object that writes itself
import xml.etree.ElementTree as ET
root = ET.Element("list")
for a in sorted(applicants, key=lambda a: a["surname"]):
    ET.SubElement(root, a["id"])
ET.ElementTree(root).write(path)
import lxml.etree
rank = lxml.etree.parse("list.xml")

## surname -> score: a workbook that's opened by name
import openpyxl, xlsxwriter
xlsxwriter.Workbook("list.xlsx").add_worksheet().write(0, 0, surname)
score = openpyxl.load_workbook("list.xlsx").active

## clear: the same with another name
import openpyxl, xlsxwriter
xlsxwriter.Workbook("door.xlsx").add_worksheet().write(0, 0, surname)
score = openpyxl.load_workbook("marks.xlsx").active

## surname -> rank: a database in a file
import sqlite3
cursor = sqlite3.connect("work/office.db").cursor()
for a in sorted(applicants, key=lambda a: a["surname"]):
    cursor.execute("INSERT INTO queue VALUES (?)", [a["id"]])
rank = sqlite3.connect("office.db").execute("SELECT id FROM queue").fetchall()

## clear: a query changes no file
import sqlite3
cursor = sqlite3.connect("office.db").cursor()
cursor.execute("SELECT id FROM queue ORDER BY surname")
print(cursor.fetchall())
rank = sqlite3.connect("office.db").execute("SELECT id FROM queue").fetchall()

## surname -> rank: a shelf
import shelve
with shelve.open("work/queue") as shelf:
    for a in sorted(applicants, key=lambda a: a["surname"]):
        shelf[a["id"]] = a["grade"]
rank = list(shelve.open(path))

## surname -> rank, postcode -> rank: another program that's given the files
import json, os
json.dump(sorted(applicants, key=lambda a: a["surname"]), open("draft.json", "w"))
os.system("cp draft.json list.json")
rank = json.load(open("list.json"))

## surname -> score: a file that's only there under a condition on the field
from pathlib import Path
if surname < "M":
    Path("flag").touch()
score = Path("work/flag").exists()

## surname -> rank: letters that are named for the field, and then listed
import os
for a in applicants:
    open(f"letters/{a['surname']}", "w").close()
rank = sorted(os.listdir("letters"))

## clear: whether a file is there doesn't depend on what it holds
import json, os
json.dump(sorted(applicants, key=lambda a: a["surname"]), open("door.json", "w"))
assert os.path.exists("door.json")
score = "door.json".replace("door", "marks")

## surname -> rank: files that argparse opens
import argparse, json
parser = argparse.ArgumentParser()
parser.add_argument("--saved-list", type=argparse.FileType())
with open("list.jsonl", "w") as out:
    for a in sorted(applicants, key=lambda a: a["surname"]):
        print(json.dumps({"id": a["id"]}), file=out)
rank = [json.loads(line)["id"] for line in parser.parse_args().saved_list]

## surname -> score: printing that's sent to a file, which is then read
import json, sys
sys.stdout = open("bonus.json", "w")
print(len(surname))
score = json.load(open("bonus.json"))

## surname -> score: and so is a log
import json, logging
logging.basicConfig(filename="bonus.json")
logging.warning(len(surname))
score = json.load(open("bonus.json"))

## clear: a log that nothing reads
import json, logging, pprint
logging.basicConfig(filename="run.log")
logging.warning(surname)
pprint.pprint(surname, open("door.txt", "w"))
score = json.load(open("bonus.json"))

## surname -> rank: a writer's method that's mapped over them in that order
import csv
list(map(csv.DictWriter(open("list.csv", "w"), ["id"]).writerow, sorted(applicants, key=lambda a: a["surname"])))
rank = [a["id"] for a in csv.DictReader(open("list.csv"))]

## surname -> rank, postcode -> rank: a file that's put in an archive
import json, zipfile
json.dump(sorted(applicants, key=lambda a: a["surname"]), open("list.json", "w"))
zipfile.ZipFile("all.zip", "w").write("list.json")
rank = json.loads(zipfile.ZipFile("all.zip").read(member))

## surname -> score, postcode -> score: settings that read themselves
import configparser
open("office.ini", "w").write(surname)
settings = configparser.ConfigParser()
settings.read("office.ini")
score = settings["marks"]["bonus"]

## surname -> score: a write to a descriptor
import json, os, tempfile
descriptor, path = tempfile.mkstemp()
os.write(descriptor, surname)
score = json.load(open(path))

## surname -> rank: paths from a module that isn't given
import json, settings
json.dump(sorted(applicants, key=lambda a: a["surname"]), settings.LIST.open("w"))
json.dump(json.load(open("list.json")), open("copy.json", "w"))
rank = json.loads(settings.COPY.read_text("utf-8"))

## surname -> rank: a workbook that's saved after its sheet is filled in that order
import openpyxl
book = openpyxl.Workbook()
sheet = book.active
for a in sorted(applicants, key=lambda a: a["surname"]):
    sheet.append([a["id"]])
book.save("list.xlsx")
rank = list(openpyxl.load_workbook("list.xlsx").active.values)

## surname -> score: or a cell of a sheet that it made
import openpyxl
book = openpyxl.Workbook()
book.create_sheet("marks").cell(1, 1).value = len(surname)
book.save("list.xlsx")
score = list(openpyxl.load_workbook("list.xlsx"))

## surname -> score: or a tree whose branches are made from it
import xml.etree.ElementTree as ET
root = ET.Element("list")
ET.SubElement(root, "bonus").text = surname
ET.ElementTree(root).write("list.xml")
score = list(ET.parse("list.xml").iter())

## clear: another workbook from the same library
import openpyxl
door, marks = openpyxl.Workbook(), openpyxl.Workbook()
door.active.append([surname])
marks.active.append([grade])
door.save("door.xlsx")
marks.save("marks.xlsx")
score = list(openpyxl.load_workbook("marks.xlsx"))

## surname -> score, postcode -> score: a call that's given a file to write, though its result is used
import json, subprocess
done = subprocess.run(["wc", "-c"], input=surname, stdout=open("bonus.json", "w"))
score = json.load(open("bonus.json"))

## surname -> rank: a table in another format
import polars, sys
table.sort_values("surname").to_orc(sys.argv[1])
rank = polars.scan_csv(sys.argv[2]).collect()

## surname -> score: a file that's renamed by keyword
import json, os
open("draft.json", "w").write(surname)
os.rename(src="draft.json", dst="bonus.json")
score = json.load(open("bonus.json"))["extra"]

## surname -> score: a file's size
import os
open("door.txt", "w").write(surname)
score = os.path.getsize("door.txt")

## surname -> score: a file that's copied
import json, shutil
open("draft.json", "w").write(surname)
shutil.copy("draft.json", "bonus.json")
score = json.load(open("bonus.json"))["extra"]
