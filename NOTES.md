# Notes

## Open questions
- Is a conjecture retired when a sharper one is found? The spec only retires one for a
  counterexample, so it goes on standing.
- What if a counterexample is corrected, and another saved example breaks the conjecture too? It
  stays refuted, and that example becomes its counterexample.
- Must a rescue be sharper than the standing bounds? A conjecture that has just fallen gets its
  widest rescue regardless, unless that already stands. Any other rescue has to be sharper somewhere.
- Should a run limit how many bounds it keeps? It doesn't, so hundreds of examples with unrelated
  properties can give over a thousand. Reports put those with the most equality cases first.
- Should a refutation rule out stronger bounds too? If the counterexample to `x <= b` lacks c, then
  `x <= b - c^2` still stands, though no value of c could save it. A missing value never counts.
- Should an example or a column be removable? Values can be erased, but the name of an example stays,
  and conjectures about an erased column stand, even those that were refuted, and "fit 0 examples".

## Rules that must always hold
1. No saved example breaks a standing conjecture, in exact arithmetic, however large its numbers.
2. A missing number or label counts neither for nor against a conjecture.
3. A refuted conjecture names a saved example that really breaks it.
4. It keeps that counterexample, and never stands again, unless we correct that example.
5. Adding rows takes in all of them, and never changes, loses or invents a value.
6. A bound that the search proposes is sharper, on some example, than those that we had. The first
   rescue of a conjecture that has just fallen needn't be, and a run with `--without` doesn't compare
   with the bounds that mention what it leaves out.
7. A run is saved whole or not at all, even if the power fails or a colleague runs at the same time.
8. A correction stores the values given, keeps all the others, and never starts a column. Its report
   lists every cell that it changed.
9. A search tries no more formulas than `--budget` allows, apart from rescues.
10. One damaged byte, or a missing end, never passes for our data in a file that has a checksum.

## Other rules
- `add` refuses a value that differs from the saved one, and `correct` refuses an unknown example.
  A blank cell changes nothing in either, and nor does `?` in `add`.
- `correct` refuses a value or a `?` in a column where no saved example has a value, even if an
  earlier correction erased the last one. It ignores a column whose cells are all blank.
- `correct` lists the gaps that it filled after that example's other changes. `add` lists none.
- One mistake refuses the whole file. That includes a decimal such as 2.0, a name on two rows, and a
  column that would hold both numbers and labels.
- Cells are separated by whichever of a comma, a semicolon or a tab comes first outside quotes.
- A file of one column is refused, since its separator may be an unknown one. So if no example has a
  value, `export` prints a blank second column.
- Case matters in names. They're saved with Latin digits, with Persian ی and ک for the Arabic
  letters, with accents joined to their letters, and without direction marks or surrounding spaces.
- U+200B, U+200C (the half-space), U+200D, U+2060 and U+FEFF are dropped wherever surrounding spaces
  are, in any mixture. Inside a name they count. A name that was saved with one at an end keeps it,
  so no row or `--without` can name it.
- A column whose name could be misread as a formula, such as a-invariant, is printed in quotes. An
  invisible left-to-right mark follows each Persian name in a report.
- A conjecture keeps its number for good, even when it's refuted or stands again. Its rescues go on
  standing when it does.
- An inequality bounds each property that it adds or subtracts, so it isn't proposed again
  rearranged. A multiple is different: `m <= floor(n / 2)` and `n >= 2 * m` may both stand.
- A bound that a run finds, and then beats on every example, is never reported.
- No formula uses a property twice, or one that makes no difference, as in `min(a^2, 0)`.
- Constants aren't combined, as in `a + 1 + 2` or `0 - 1`. A rounding or a square is never inside
  another, apart from half of a property's square.
- A `max` or a `min` is always outermost. A `max` is only an upper bound, and a `min` a lower one.
- Each search starts again from the shortest formulas, and takes properties in order of name.
- A condition asks for a label to be yes or no, and a conjecture has at most two. A new condition has
  to be known to be false for some counterexample, and true for some example that fits.
- Every refuted conjecture is tried for a rescue on every run, outside the budget, unless it mentions
  what `--without` leaves out. A formula that never stood is tried with one condition if it has at
  most three parts.
