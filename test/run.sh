#!/bin/sh
# Tests the output and exit codes of the built program, $PROGRAM. It runs in an empty folder.
set -eu

# Runs the checker, saves what it prints in the files out and err, and checks its exit code.
expect_exit() {
  expected_code=$1
  shift
  code=0
  "$PROGRAM" "$@" > out 2> err || code=$?
  if [ "$code" != "$expected_code" ]; then
    echo "$*: expected exit code $expected_code, but got $code: $(cat err)"
    exit 1
  fi
}

expect_exit 0 --help
grep -q usage out

# The example fails as README.md shows, and passes once its alphabetical list is a copy.
cp -R "$(dirname "$0")/../example" .
expect_exit 1 --policy example/policy.json example/admissions.py
diff example/report.txt out
sed -n '/^```text$/,/^```$/p' "$(dirname "$0")/../README.md" | grep -v '^```' | diff - out
sed -e '/^applicants.sort.*surname/d' \
  -e 's/^for applicant in applicants:/for applicant in sorted(applicants, key=lambda a: a["surname"]):/' \
  example/admissions.py > mended.py
expect_exit 0 --policy example/policy.json mended.py

# A script is only read. If this one were run, it would make a file and end the parser.
echo '{"forbidden": ["surname"], "decisions": ["score"]}' > policy.json
printf 'import os\nscore = 1\nopen("ran", "w")\nos._exit(9)\n' > harmful.py
expect_exit 0 --policy policy.json harmful.py
test ! -e ran

# A script may declare its encoding. In Latin-1, the byte 351 (in octal) is an e with an acute accent.
printf '# coding: latin-1\r\nscore = surname == "Andr\351"\r\n' > latin.py
expect_exit 1 --policy policy.json latin.py
grep -q 'André' out

# An import finds its module, though the checker is run from inside the package.
mkdir office
echo 'bonus = surname' > office/marks.py
printf 'from office.marks import bonus\nscore = bonus\n' > office/total.py
(cd office && expect_exit 1 --policy ../policy.json total.py marks.py)

# Among 1,000 rules that print the surname, the one that uses it is found.
python3 - > large.py <<'END'
for n in range(1000):
    extra = ' + len(a["surname"])' if n == 700 else ""
    print(f'def rule{n}(a):\n    if a["course"] != "{n}":\n        return 0\n    print(a["surname"])')
    print(f'    return max(float(a[part]) for part in ("maths", "paper{n}")){extra}')
print('for a in applicants:\n    a["score"] = 0')
for n in range(1000):
    print(f'    a["score"] += rule{n}(a)')
END
expect_exit 1 --policy policy.json large.py
grep -q 'large.py:3505  *reads surname' out
