## surname -> score: a listed file is copied over another
import shutil
shutil.copy("interviews.csv", "withdrawn.txt")
score = "Smith" in open("withdrawn.txt").read()

## surname -> score: its columns keep their places
import csv, os, shutil
shutil.copy("interviews.csv", "copy.csv")
os.rename("copy.csv", "interviews.bak")
score = [a["x"] for a in csv.DictReader(open("interviews.bak"), ["x", "y", "z"])]

## clear: a copy that's made later doesn't count
import shutil
score = open("withdrawn.txt").read()
shutil.copy("interviews.csv", "withdrawn.txt")

## surname -> score, postcode -> score: a file that isn't listed is copied over one that is
import shutil
shutil.copy("other.csv", "withdrawn.txt")
score = "Smith" in open("withdrawn.txt").read()

## clear: unless the scripts made it
import os
open("new.tmp", "w").write("7")
os.replace("new.tmp", "withdrawn.txt")
score = open("withdrawn.txt").read()

## surname -> score: a workbook is saved under another listed name
import openpyxl
openpyxl.load_workbook("applicants.xlsx").save("marks.xlsx")
score = openpyxl.load_workbook("marks.xlsx").active["B2"].value

## surname -> score: a data frame is
import csv, pandas
pandas.read_csv("interviews.csv").to_csv("marks.csv")
score = [row[1] for row in csv.reader(open("marks.csv"))]

## surname -> score: a library may fill one file from another
import csv, tools
tools.convert("interviews.csv", "marks.csv")
score = [a["mark"] for a in csv.DictReader(open("marks.csv"))]

## surname -> score: it may move a file's columns
import csv, tools
tools.tidy("interviews.csv")
rank = [a["id"] for a in csv.DictReader(open("interviews.csv"))]
score = [row[2] for row in csv.reader(open("interviews.csv"))]

## surname -> score: another program may sort a file
import csv, os
os.system("sort -o interviews.csv interviews.csv")
score = [a["id"] for a in csv.DictReader(open("interviews.csv"))]

## surname -> score: a script writes a listed file's columns in another order
import csv
rows = list(csv.reader(open("interviews.csv")))
csv.writer(open("interviews.csv", "w")).writerows(row[::-1] for row in rows)
score = [row[2] for row in csv.reader(open("interviews.csv"))]
