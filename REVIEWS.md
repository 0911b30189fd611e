# Reviews

## 2027-01-09, at a76aeb1
One small bug. No run left a standing conjecture broken, lost a counterexample or panicked.

### Bug: a missing collection behind a link is taken for an empty one
A link to a shared collection that has since been moved is enough. In an empty folder:

    ln -s moved.dat conjectures.dat
    conjectures remove K3
    conjectures search
    conjectures list

**Right answer:** each says that there's no such file, exits with 2 and creates nothing, as each does
without the link. The ticket says that `remove` exits with 2 for a missing collection, and README.md
gives 2 for a file that can't be read.

**What it did:**
- `remove` said `no saved example is named K3`, and exited with 1. `state`, `proved` and `reopen`
  also blamed their argument, and exited with 1.
- `search` said `0 examples saved, 0 new.`, exited with 0, and created an empty moved.dat.
- `list` and `export`, which had rightly exited with 2 until then, now exited with 0. They printed
  `No conjecture is standing.` and an empty table.

`search` also saves an empty collection, and exits with 0, if the file is moved away while it runs
(800 examples, moved after 0.3 s). The moved collection itself is unharmed.

### For the owner to decide
README.md or NOTES.md allows each of these, and each could hurt. I saw them all. Worst first:
1. **`remove` can take out the wrong twin.** The program at 341d31d saved `R`, and `R` followed by a
   half-space. Giving today's `remove` the second name, just as `export` prints it, removed the first
   with its values, and printed `Removed R.`. `correct` changes the wrong one too. The second can
   never be removed or corrected, so what it refutes stays refuted, and `add` refuses the export
   while both are saved. This matters if it's how the ticket's ring came to be saved twice.
2. **A wrong trial row is refused by `remove`, and leaves its conjectures behind.** After `plane,3,3`
   and `lines,2,1` (dim and depth), adding `test 1,1,9` refuted three conjectures, so `remove` refused
   it. Erasing its values first worked, as README.md says. But the bounds that were fitted to it, such
   as `depth <= (dim + 2)^2`, stand for good.
3. **Damage to a collection from before checksums can be believed** until its next save. Of 1,408
   one-bit changes to a small one, 128 changed the export without warning. Once it was saved, none did.
4. **A file without headings can still lose its first example,** if that row has no valid value.
   `tree,inf`, `C4,4`, `C5,5` exits with 0, drops the tree, and starts a column named inf.
5. **A bound that implies a refuted one can stand.** After `x <= b` was refuted by an example without
   c, the same run proposed `x <= b - c^2`. An earlier ticket accepted this.
6. **`list --stated` says `No conjecture is standing.`** when some are, but none was stated.

### What else I tried, with no fault
- 300 random histories of 25 commands, judged in Python: the export and its order, every refusal of
  rows or of a removal, every verdict and count, and what stated formulas mean. They had gaps,
  26-digit numbers, theorems, `--without`, and columns such as `min`, `not`, `2`, `b(1,2)` and `بعد`.
- About 40 odd CSV files: repeated and blank headings, short and long rows, stray quotes, CR line
  ends, superscripts, and two files joined. Also names that look like options, a formula of 50
  parts, and 50,000 nested parentheses.
- 60 simultaneous runs of `add`, `remove` and `state`, some through a link. A kill during a search, a
  full output, `export` piped into `add` and `correct`, and rows given as the collection.
- Every one-bit change and every cut of a small collection, and collections from three older programs.
- 800 examples with 30 properties, 30 labels and half of the values missing. That left 20,000
  conjectures standing, and the slowest run took 18 s. With 3,000-digit numbers it took 2 s.
