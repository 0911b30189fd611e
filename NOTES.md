# Notes

## Rules that must always hold
1. No saved example breaks a standing conjecture or a theorem, whether it was found or stated, in
   exact arithmetic, however large its numbers. Only `reopen` takes a theorem's mark off.
2. A missing number or label counts neither for nor against a conjecture.
3. A refuted conjecture, found or stated, names a saved example that really breaks it. It keeps that
   counterexample, and never stands again, unless we correct that example.
4. Adding rows takes in all of them, and never changes, loses or invents a value.
5. A correction stores the values given, keeps all the others, and never starts a column. Its report
   lists every cell that it changed, and every blank cell that has a saved value.
6. A removal takes out just the example named, which is the one whose saved name was typed exactly,
   if there is one. The others keep their values and their order, and every conjecture keeps its
   number, its marks and its counterexample.
7. A bound that the search proposes is sharper, on some example, than those that we had. The first
   rescue of a conjecture that has just fallen needn't be, and a run with `--without` doesn't compare
   with the bounds that mention what it leaves out.
8. A search tries no more formulas than `--budget` allows, apart from rescues.
9. A run is saved whole or not at all, even if the power fails or a colleague runs at the same time.
   One that's refused changes nothing.
10. Only `add` ever creates a collection. But one that's moved in the very instant of saving may be
    saved again, whole, under its old name.
11. One damaged byte, or a missing end, never passes for our data in a file that has a checksum.
12. An older program's collection opens with all that it had.
13. `add` accepts every export of a collection that was begun under today's rules for names. One of
    those is that `add` never starts an example called `name`.
14. A printed statement can be pasted into `state`, and means that same conjecture. No two print alike.

## Other rules
### Rows
- A label is yes, no, true, false, بله, بلی, آری, خیر or نه. A column of 0s and 1s is numbers, and
  Persian digits are understood.
- One mistake, such as the decimal 2.0 or a name on two rows, refuses the whole file.
- `add` takes a `?` as it does a blank cell.
- `correct` refuses even a `?` in a column where no saved example has a value, and ignores a column
  whose cells are all blank. A column whose last value was erased or removed counts as having none.
- The headings seem to be missing, and the file is refused, if any cell of the first row after its
  first reads as a value or a `?`. But a first row that starts with `name` or a blank is headings.
- `add` takes a row that would start an example called `name` for repeated headings, whatever its
  values and the first heading are. If a later row starts with `name` and can't be read, `add` and
  `correct` say that the headings seem to be repeated, and then what's wrong with the row.
- Cells are separated by whichever of a comma, a semicolon or a tab comes first outside quotes.
- A file of one column is refused, since its separator may be an unknown one. So if no example has a
  value, `export` prints a blank second column.
- Case matters in names. They're saved with Latin digits, with Persian ی and ک for the Arabic
  letters, with accents joined to their letters, and without direction marks or surrounding spaces.
- U+200B, U+200C (the half-space), U+200D, U+2060 and U+FEFF are dropped wherever surrounding spaces
  are, in any mixture. Inside a name they count.

### Conjectures and theorems
- A conjecture's number may be typed as `3` or `(3)`.
- A conjecture's rescues go on standing when it stands again.
- A conjecture goes on standing when a sharper one is found, and a run has no cap on the bounds that
  it keeps.
- If a counterexample is corrected and another saved example breaks the conjecture too, it stays
  refuted, and that example becomes its counterexample.
- A conjecture that has just fallen gets its widest rescue, unless that already stands.
- A refutation doesn't rule out a stronger bound that names a value which its counterexample lacks.
  So `x <= b - c^2` may stand after `x <= b` is refuted by an example without c.
- No conjecture can be removed. Those about a column whose values were all erased or removed stand,
  even if they were once refuted, and "fit 0 examples".
- A source is saved as it's typed, but without direction marks or surrounding spaces.
- A refusal of rows that would break a theorem names each example that does.

### Removals
- `remove` reads a name as rows do, unless it's typed exactly as it's saved.
- It refuses a counterexample even if another example breaks the same conjectures, and names each of
  them. An example that breaks a conjecture without being its counterexample can go.
- A name that's added again after its removal is a new example, and comes last.

### The search
- Its formulas have at most five parts: properties, the constants 0, 1 and 2, `+`, `-`, `*`, squares,
  halves rounded either way, `min` and `max`.
- An inequality bounds each property that it adds or subtracts, so it isn't proposed again
  rearranged. A multiple is different: `m <= floor(n / 2)` and `n >= 2 * m` may both stand.
  That goes by the terms as they're written, even if a stated formula repeats a property.
- A bound that a run finds, and then beats on every example, is never reported.
- No formula of the search's uses a property twice, or one that makes no difference, as in `min(a^2, 0)`.
- The search doesn't combine constants, as in `a + 1 + 2` or `0 - 1`, or put a rounding or a square
  inside another, apart from half of a property's square.
- Its `max` or `min` is always outermost. A `max` is only an upper bound, and a `min` a lower one.
- Each search starts again from the shortest formulas, and takes properties in order of name.
- A condition asks for a label to be yes or no, and a conjecture has at most two. A new condition has
  to be known to be false for some counterexample, and true for some example that fits.
- Every refuted conjecture is tried for a rescue on every run, outside the budget, unless it mentions
  what `--without` leaves out. A formula that never stood is tried with one condition if it has at
  most three parts.

### Statements
- A statement has one property, `<=` or `>=`, a formula, and up to two conditions on different labels,
  with any spacing and parentheses. The formula can't name that property, or have a square inside a
  square.
- Constants run from 0 to 1,000,000,000, and `floor` and `ceil` may divide by any of them but 0.
- A formula may have 50 parts, counted as the search's are. A rounding is one part with its divisor,
  a leading `-` means `0 -` and is two, and parentheses are none.
- A new statement is entered whether or not it's sharp. If it's refuted, it gets its widest rescue.
- One that prints as a saved conjecture does is that conjecture. Any other arrangement is new.
- Parentheses that reports leave out make no difference, so `a + (b - c)` is `a + b - c`. Nor does
  the order of two conditions, which are printed in order of label.
- A `-` may lead a whole formula, or one in parentheses, `min` or `max`. A `/` ends a `floor` or a
  `ceil`, and a sum before it needs parentheses. So `a * -b` and `floor(-a / 2)` are refused.
- Stating a refuted conjecture again only marks it, and looks for no rescue. A rescue isn't marked as
  stated unless we state it.

### Reports
- A column's name is printed in quotes if it could be misread: if it has a space, a sign, a quote or
  an unmatched parenthesis, starts with a digit or a parenthesis, is `if`, `and` or `not`, or has a
  zero-width character at an end. A quote inside is doubled. `reg(I)` and `max` need none.
- An invisible left-to-right mark follows each Persian name in a report.
- `correct` lists the gaps that it filled after that example's other changes. It lists the blank
  cells that kept a value in the examples' saved order, and then by the column's name.
- `remove` prints `Removed NAME.`, and how many examples are left.
- `theorems` lists by number, and a run's totals count theorems apart from the standing conjectures.
- An empty list is `No conjecture is standing.` or `No conjecture is refuted.`, and with `--stated`
  it's `No stated conjecture is …`, whatever else is saved.
