## surname -> score: a case on the field's value
match applicant["surname"]:
    case "Smith" | "Jones":
        pass
    case _:
        score = 1

## surname -> score: a mapping pattern that tests the field
match applicant:
    case {"surname": "Smith"}:
        score = 1

## surname -> score: a class pattern that captures the field
match applicant:
    case Applicant(surname=str(name)):
        score = len(name)

## surname -> score: a guard
match grade:
    case int() as mark if surname < "M":
        score = mark

## surname -> score: the rest of a sequence
match (1, 2, surname):
    case [first, *rest]:
        score = rest[-1]

## clear: patterns that leave the field alone
print(applicant["surname"])
match applicant:
    case {"grade": 1 | None, **rest}:
        score = rest["interview"]
    case {"grade": mark}:
        score = mark

## clear: another position of a tuple
match (surname, grade):
    case (name, 70):
        print(name)
        score = 1
