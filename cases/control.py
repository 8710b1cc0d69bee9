## surname -> score: a score changed under a condition on the field
score = grade
if surname < "M":
    score += 1

## surname -> score: even if both branches set the same score
if surname:
    score = 1
else:
    score = 1

## surname -> score: an earlier test decides whether an elif is reached
if surname == "Smith":
    pass
elif grade > 70:
    score = 5

## surname -> score: a variable that's left alone under the condition
bonus = 5
if surname == "Smith":
    bonus = 0
score = bonus

## surname -> score: a conditional expression
score = 1 if surname else 2

## surname -> score: a short circuit decides whether an assignment happens
bonus = 0
surname and (bonus := 5)
score = bonus

## surname -> score: a short circuit may leave the earlier value
bonus = surname
late and (bonus := 5)
score = bonus

## surname -> score: the number of turns that a loop takes
n = 0
while n < surname:
    n += 1
score = n

## surname -> score: only on the loop's third turn
a = b = c = 0
while more:
    score = c
    c = b
    b = surname

## surname -> score: a continue skips the decision
while more:
    if surname == "Smith":
        continue
    score = grade

## surname -> score: a break stops later turns
while more:
    score = grade
    if surname == "Smith":
        break

## surname -> score: a break skips the loop's else
while more:
    if surname:
        break
else:
    score = 0

## surname -> score: a break carries a value out of the loop
while more:
    note = surname
    if late:
        break
    note = 0
score = note

## surname -> score: a break in an inner loop's else leaves the outer loop
while more:
    score = 1
    while others:
        if surname:
            break
    else:
        break

## clear: a decision after the branches have met again
if surname:
    label = 1
else:
    label = 2
score = grade

## clear: a decision after the loop that was left early
while more:
    if surname:
        break
score = grade

## clear: a continue doesn't reach back to the next turn
while more:
    score = grade
    if surname:
        continue

## clear: an exit in one branch doesn't affect the other
while more:
    if listing:
        if surname:
            continue
    else:
        score = grade

## clear: both branches overwrite the field
note = surname
if late:
    note = 1
else:
    note = 2
score = note

## refused: a break outside a loop
score = 1
break
