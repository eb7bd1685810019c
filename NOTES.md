# Notes

## Rules that must always hold
1. A search finds exactly the creatures that I'd find by working out each one by hand, with the same
   values, whichever plan it chooses, even those that land right on a bound.
2. A field that I cleared never shows its parent's value.
3. No creature is ever its own ancestor, and every parent exists.
4. A change, such as a new parent, takes effect whole or not at all, even across a kill or a power
   cut. One that exits with 0 is saved and isn't lost, one that was refused changes nothing, and none
   harms another bestiary.
5. Every value is what I'd get by hand, step by step from the top, and only a fractional factor ever
   rounds. What a result says about where its value came from is true, and works out to that value.
6. Commands that run at the same time act as if one ran after the other.
7. A damaged file is reported, and never gives a wrong answer.
8. A file of mine in the bestiary's folder is left alone, even if it's named like a data file.
9. An adjustment of either kind never removes a value or a clearing that the creature itself has.
10. If a comparison with a number leaves a creature out because its value is a text, I'm warned
    about that field.
11. An export that's cut anywhere, or has lost its beginning, loads all of its creatures or none.
12. Whenever `export` exits with 0, even on an old bestiary, what it printed loads into a new one with
    the same creatures, values and search results.
13. After a move with `--keep-values`, the creature and all of its descendants have every value that
    they had before. A field that was empty because I cleared it is still empty.

## Other rules
Values:
- An adjustment gives no value if there's no number to add to or multiply, because the parent's field
  is cleared, never set, a text, or grew too large.
- A sum along a line may be too large for 64 bits, and is exact. Only a scaling's result has to be in
  range, after any rounding, even for `*=1`.
- `armor=+2` sets the number 2, and isn't an adjustment. `hp*=+2` is `hp*=2`.
- `1,5` is a text. No text can be an amount, a factor or the bound of a comparison.

Names, fields and texts:
- They're printable, and are compared exactly, including their case.
- A field is one word with no `=`, `<`, `>` or `!`, and no `+` at either end.
- A text can't begin with one of those four signs, have a space at either end, or look like a number,
  as `1,100` does, or `−2` with a typeset minus or an en dash. `—2`, with an em dash, is a text.
- One command can't name a field twice.
- Only `--inherit` can name an old field whose name is no longer allowed.

Searches:
- A field with no value meets no condition. A field needn't be declared, so a condition on one that
  nobody has finds nothing, and isn't an error.
- `--under NAME` leaves out NAME itself.
- Results are in the byte order of their names.
- `find` adds up each run of additions, and names the last. Only a scaling breaks a run.
- A search's warnings come before its results. One that's refused compares nothing, and gives none.
- `find` doesn't warn about a value that grew too large.
- `--explain` may word a bound in another way that means the same, as `< 1/30` for `<= 1/40`.

Moves with `--keep-values`:
- They go by the value, and not by where it comes from. An adjustment stays if it comes to the same
  value under the new parent, even by rounding.
- A loop or an unknown name is reported before a value that can't be kept. Only one such value is named.
- They also keep an old field or text that's no longer allowed, so `export` then refuses until it's
  mended in the moved creature too.

Scripts:
- `apply` takes its lines in order, and each has to be allowed at that point. Lines are quoted as in a
  shell.
- Spaces around an export's opening or closing line don't count.
- Inside an export, a line that ends with `# bestiary export` is a cut with another export joined to
  it, and is refused, unless all that's before those words is the closing line.
- An export whose opening line is joined to the end of a comment has no opening line, and is refused.
- A script that was cut short is reported as that, even if it also isn't UTF-8.
- Bad input in a script is reported before a missing bestiary.

The folder:
- `init` refuses a folder that already has files in it, apart from empty or hidden ones.
- The bestiary's files keep the permissions and the group that I give them.
- A command that finds no folder when it starts doesn't use one that appears later, even if it's an
  `apply` that's still reading its script.
- After exit code 3 or a kill, a change may or may not have been made.
