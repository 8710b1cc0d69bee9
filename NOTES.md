# Notes

## Open questions
- SPEC.md doesn't say how the fields, decisions and exceptions are given. They're in one JSON file, the policy.
- Does a tie count? Python's sort is stable, so a list that's sorted by surname and then by score still breaks its ties by surname. That counts as influence.
- Does an exception carry on to a later decision? If postcode may affect the bursary, and the bursary affects the rank, then postcode is still reported for the rank.

## Rules that must always hold
1. If changing only a forbidden field can change a decision, the checker says so. That includes a score that's changed under a condition on the field, a decision that an early exit skips, and a rank that's sorted by the field.
2. Merely printing a field never counts.
3. An exception clears only the field and the decision that it names.
4. The chain that's shown really leads from the field to the decision, and no chain is shorter.
5. Scripts that couldn't be checked are never called clear, and nor is a decision that no script makes.
6. The scripts are only read. They're never run.
