# Notes

## Open questions about the spec
- **Should `apply` refuse a closing line that has no opening line?** Here it's only a comment, since
  a script with no opening line needn't be an export. So an export that has lost its first line
  isn't checked, and nor is one that's joined to the end of a comment with no newline between them.

## Rules that must always hold
1. A search finds exactly the creatures that I'd find by working out each one by hand, with the same
   values, whichever plan it chooses.
2. A field that I cleared never shows its parent's value.
3. No creature is ever its own ancestor, and every parent exists.
4. A change, such as a new parent, takes effect whole or not at all, even across a kill or a power
   cut. One that was reported as done isn't lost, and one that was refused changes nothing.
5. What a result says about where its value came from is true, and adds up to that value.
6. Commands that run at the same time act as if one ran after the other.
7. A damaged file is reported, and never gives a wrong answer.
8. A file of mine in the bestiary's folder is left alone, even if it's named like a data file.
9. An adjustment never removes a value or a clearing that the creature itself has.
10. If a comparison with a number leaves a creature out because its value is a text, I'm warned
    about that field.
11. An export that's cut anywhere loads all of its creatures or none.

## Other rules
- An adjustment gives no value if there's no number to add to, because the parent's field is cleared,
  never set, or a text.
- Numbers are whole, so `0.5` is refused. `1/2` and `1,5` are texts.
- `armor=+2` sets the number 2, and isn't an adjustment.
- A number that's set or added fits in 64 bits. Their sum along a line may be larger, and is exact.
- A field with no value meets no condition, and a text meets no comparison of numbers.
- A search's warnings come before its results. One that's refused compares nothing, and gives none.
- A field needn't be declared, so a condition on one that nobody has finds nothing, and isn't an error.
- Names, fields and texts are compared exactly, including their case. Results are in the byte order
  of their names.
- A name is any printable text that doesn't begin with `-`. A field is one word with no `=`, `<`, `>`
  or `!`, and no `+` or `-` at either end. A text can't begin with one of the first four, have a space
  at either end, or look like a number, as `1,100` does, or `−2` with a typeset minus.
- One command can't name a field twice.
- `--under NAME` leaves out NAME itself.
- `find` adds up several adjustments, and names the last. `show` lists each one.
- `apply` takes its lines in order, and each has to be allowed at that point. Lines are quoted as in a
  shell, and `#` begins a comment, so `add Guard #2` adds `Guard`.
- Spaces around an export's opening or closing line don't count. One that's cut inside its opening
  line is only a comment, so `apply` loads nothing and exits with 0.
- Inside an export, a line that ends with `# bestiary export` is a cut with another export joined to
  it, and is refused, unless all that's before those words is the closing line.
- A script that was cut short is reported as that, even if it also isn't UTF-8.
- `init` refuses a folder that already has files in it, apart from empty or hidden ones.
- The bestiary's files keep the permissions and the group that I give them.
- A copy of the folder is a separate bestiary, even if it's made of hard links.
- A command waits while another is changing the bestiary, and a change waits for readers too.
- After exit code 3 or a kill, a change may or may not have been made, but never part of it.
