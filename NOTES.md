# Notes

## Open questions
- **Does "began during the reign" include the reign's first moment?** Here it does, and "ended during" includes its last, since the wider reading can't rule out something that an author meant. Plain `during` is Allen's strict relation.
- **Does "ended before the exile" allow it to end just as the exile begins?** Here it doesn't, as with Allen's `before`. An author who means both writes `ended before or when exile began`.

## Rules that must always hold
1. A relation is ruled out only when the statements exclude it.
2. A statement is rejected only with a list of statements that can't all be true, whatever else the world says.
3. A rejected statement changes nothing, not even by those of its clauses that would have fitted.
4. "No contradiction found" is never worded as "consistent".
5. An accepted statement is kept until someone retracts it, even if two editors write at once or the power fails.
6. Narrowing goes on until nothing changes, so the answers don't depend on the order of the statements.
7. Adding a statement among a thousand events feels immediate.
