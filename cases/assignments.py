## surname -> score: through several assignments
initial = surname
points = 2 * initial
score: int = -points

## surname -> score: through a formatted string
score = f"{grade:{surname}}"

## surname -> score: through an assignment in an expression
total = (bonus := surname) + 1
score = bonus

## surname -> score: a decision that's set right afterwards was still influenced
score = surname
score = grade

## clear: the field is overwritten before it's used
note = surname
note = grade
score = note

## clear: the field is assigned after the decision is made
note = grade
score = note
note = surname

## clear: a longer name is another name
score = surname_count

## undecided: the decision is never made
total = surname

## refused: not Python
score = = 1
