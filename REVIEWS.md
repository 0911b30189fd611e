# Reviews

## 2027-01-09, at a76aeb1
One small bug. No run left a standing conjecture broken, lost a counterexample or panicked.

### Bug: a missing collection behind a link is taken for an empty one
A link to a shared collection that has since been moved is enough. In an empty folder:

    ln -s moved.dat conjectures.dat
    conjectures remove K3
    conjectures search
    conjectures list

**Right answer:** each says that there's no such file, exits with 2 and creates nothing, as each does
without the link. The ticket says that `remove` exits with 2 for a missing collection, and README.md
gives 2 for a file that can't be read.

**What it did:**
- `remove` said `no saved example is named K3`, and exited with 1. `state`, `proved` and `reopen`
  also blamed their argument, and exited with 1.
- `search` said `0 examples saved, 0 new.`, exited with 0, and created an empty moved.dat.
- `list` and `export`, which had rightly exited with 2 until then, now exited with 0. They printed
  `No conjecture is standing.` and an empty table.

`search` also saves an empty collection, and exits with 0, if the file is moved away while it runs
(800 examples, moved after 0.3 s). The moved collection itself is unharmed.

### For the owner to decide
README.md or NOTES.md allows each of these, and each could hurt. I saw them all. Worst first:
1. **`remove` can take out the wrong twin.** The program at 341d31d saved `R`, and `R` followed by a
   half-space. Giving today's `remove` the second name, just as `export` prints it, removed the first
   with its values, and printed `Removed R.`. `correct` changes the wrong one too. The second can
   never be removed or corrected, so what it refutes stays refuted, and `add` refuses the export
   while both are saved. This matters if it's how the ticket's ring came to be saved twice.
2. **A wrong trial row is refused by `remove`, and leaves its conjectures behind.** After `plane,3,3`
   and `lines,2,1` (dim and depth), adding `test 1,1,9` refuted three conjectures, so `remove` refused
   it. Erasing its values first worked, as README.md says. But the bounds that were fitted to it, such
   as `depth <= (dim + 2)^2`, stand for good.
3. **Damage to a collection from before checksums can be believed** until its next save. Of 1,408
   one-bit changes to a small one, 128 changed the export without warning. Once it was saved, none did.
4. **A file without headings can still lose its first example,** if that row has no valid value.
   `tree,inf`, `C4,4`, `C5,5` exits with 0, drops the tree, and starts a column named inf.
5. **A bound that implies a refuted one can stand.** After `x <= b` was refuted by an example without
   c, the same run proposed `x <= b - c^2`. An earlier ticket accepted this.
6. **`list --stated` says `No conjecture is standing.`** when some are, but none was stated.

### What else I tried, with no fault
- 300 random histories of 25 commands, judged in Python: the export and its order, every refusal of
  rows or of a removal, every verdict and count, and what stated formulas mean. They had gaps,
  26-digit numbers, theorems, `--without`, and columns such as `min`, `not`, `2`, `b(1,2)` and `بعد`.
- About 40 odd CSV files: repeated and blank headings, short and long rows, stray quotes, CR line
  ends, superscripts, and two files joined. Also names that look like options, a formula of 50
  parts, and 50,000 nested parentheses.
- 60 simultaneous runs of `add`, `remove` and `state`, some through a link. A kill during a search, a
  full output, `export` piped into `add` and `correct`, and rows given as the collection.
- Every one-bit change and every cut of a small collection, and collections from three older programs.
- 800 examples with 30 properties, 30 labels and half of the values missing. That left 20,000
  conjectures standing, and the slowest run took 18 s. With 3,000-digit numbers it took 2 s.

## 2027-01-09, a second review, at a9216d9
Two small bugs. No run lost saved data or panicked. The code is as it was for the review above.

### Bug 1: a repeated row of headings is saved as an example, if the headings are all numbers
README.md allows such headings, which suit a table of Betti numbers. In an empty folder:

    printf 'name,0,1,2\nK3,1,3,2\n' > one.csv
    printf 'name,0,1,2\nC4,1,4,4\n' > two.csv
    conjectures add one.csv
    conjectures state '"0" >= 1'
    cat one.csv two.csv | conjectures add -

**Right answer:** the joined file is refused, as it is when the headings are words, or else just K3
and C4 are saved. README.md says that a row whose first cell is `name` is always headings. It says
so of the first row, but nobody means a copy of that row as an example. `"0" >= 1` holds for both
rings, so it should go on standing.

**What it did:** it exited with 0, said `3 examples saved, 2 new.`, and saved an example called `name`
with the values 0, 1 and 2. The true conjecture was `refuted by name, where 0 is 0 and the bound is 1`.
`remove name` was then refused, since that's a counterexample. Two joined exports do the same.

### Bug 2: `correct` takes a missing collection for an empty one
This needs no link, unlike the earlier review's bug. A mistyped path or the wrong folder is enough:

    printf 'name,depth\nK3,1\n' | conjectures -c typo.dat correct -

**Right answer:** it says that there's no such file, exits with 2 and creates nothing, as `search`,
`remove` and `list` do. README.md gives 2 for a file that can't be read.

**What it did:** it said ``no saved example is named K3. To add it, use `add` ``, and exited with 1.
Taking that advice starts a second collection, and leaves the wrong value in the real one. Given a
file with headings and no rows, `correct` exited with 0 and created an empty collection, on which
`list` and `export` then succeeded.

### For the owner to decide
README.md or NOTES.md allows each of these, and each could hurt. I saw them all. Worst first:
1. **Blanking a wrong value corrects nothing.** README.md says to leave a cell blank if its value is
   unknown or infinite, but `correct` only erases for `?`. With A saved as dim 2 and pd 9, correcting
   it with `A,2,` exited with 0 and kept the 9, and `pd <= dim` stayed refuted by A. That's what
   happens to someone who clears a cell in an export and gives it to `correct`.
2. **A file with no column of names loses its first property.** `n,dim,depth`, `3,1,1`, `4,2,1` saved
   examples named 3 and 4, and no n. A later `n,reg`, `3,1` was merged into example 3, though it could
   be about another ring.
3. **Names that look alike still make twins.** `skew lines` with a space, with a no-break space and
   with two spaces were three examples, with three values of dim. So were two ways to type حلقهٔ, with
   U+0647 U+0654 and with U+06C0. Twins pad the counts that the group quotes.
4. **A file of rows that's cut inside its last number is believed.** `A,1,12` without its last byte
   saved 1. Only the missing line end could tell.
5. **A wide, sparse table can take minutes at the default budget.** The first `add` of 300 examples
   with 80 properties from 0 to 9 and 20 labels, all random and each missing half of the time, took
   100 to 120 s and 2.5 GB. A `search` after it took 5 s, and an `add` without labels 1 s. None of the
   tables of real invariants below did this.

### What else I tried, with no fault
- 240 random histories, with about 2,200 searches, judged in Python on what the earlier review left
  out: the search's choices and the sections of a run's report. Each of about 6,400 widest rescues
  stood. No sharper rescue, or short bound with a condition, was missed, and no bound from the search
  was beaten everywhere. A second `search` found nothing new, and pasted statements kept their numbers.
  Under `--without`, a conjecture that has just fallen is rescued even if it names what's left out.
- All 142 sample rows, recomputed by Hochster's formula, and the README's commands on the samples.
- 800 edge ideals with 58 real invariants and 12 labels, with up to 70% of the values missing, at
  once and in 15 batches. That reached 20,000 conjectures, and the slowest run took 19 s.
- SIGINT, SIGTERM and SIGHUP during a run, a limit on file size, closed standard streams, and a
  collection replaced during an `add`. A pipe, a folder, an empty file or a loop of links as the
  collection.
- The programs at 341d31d and fe94719 refuse today's collections, and so can't drop their theorems.
- UTF-16, Windows-1256, `-0`, `+3`, `007`, odd budgets and conjecture numbers, examples named `help`
  and `list`, and the refusal to remove a counterexample to 139 conjectures, which named them all.
