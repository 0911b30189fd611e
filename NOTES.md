# Notes

## Open questions
- Is a conjecture retired when a sharper one is found? The spec only retires one for a
  counterexample, so it goes on standing.
- What if a counterexample is corrected, and another saved example breaks the conjecture too? It
  stays refuted, and that example becomes its counterexample.

## Rules that must always hold
1. No saved example breaks a standing conjecture, in exact arithmetic, however large its numbers.
2. A missing number or label counts neither for nor against a conjecture.
3. A refuted conjecture names a saved example that really breaks it.
4. It keeps that counterexample, and never stands again, unless we correct that example.
5. Adding rows never changes or loses a value that we saved.
6. A bound that the search proposes is sharper, on some example, than those that we had.
7. A run is saved whole or not at all, even if the power fails or a colleague runs at the same time.
