## influenced: through several assignments
initial = surname
points = 2 * initial
score: int = -points

## influenced: through a formatted string
score = f"{grade:{surname}}"

## influenced: through an assignment in an expression
total = (bonus := surname) + 1
score = bonus

## influenced: a decision that's set right afterwards was still influenced
score = surname
score = grade

## clear: the field is overwritten before it's used
note = surname
note = grade
score = note

## clear: the field is assigned after the decision is made
note = grade
score = note
note = surname

## clear: a longer name is another name
score = surname_count

## undecided: the decision is never made
total = surname

## refused: not Python
score = = 1
