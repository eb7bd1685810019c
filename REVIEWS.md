# Reviews

## 2027-01-09, at e322e5c
Two bugs were found. Neither is in a search or in `--keep-values`.

### Bugs, worst first
**1. A change that's under way ruins a bestiary that's moved into its place, and reports success.**

```sh
bestiary db init; bestiary db add goblin hp=7
bestiary backup init; bestiary backup add dragon hp=200
seq 300000 | sed 's/.*/add c& --parent goblin hp+=&/' > big
bestiary db apply < big & p=$!
until ls -l /proc/$p/fd | grep -q data-0; do sleep .02; done   # it has opened the bestiary
mv db db.old; mv backup db                                     # restore the backup
bestiary db check                                              # ok: 1 creature
wait $p; bestiary db check; bestiary db.old check
```

- Right: the restored bestiary still has its dragon. `apply` either fails, or makes its whole change in
  one of the two. By rule 4 in NOTES.md, a change that was reported as done isn't lost.
- Seen, in both of two runs: `apply` exits with 0 and prints nothing. Then `check` and `show dragon`
  say `db is damaged: db/data-0 is cut short`. `db.old` has only the goblin, so the backup is
  unreadable and the 300,000 creatures are in neither.
- With `cp -al db snap` before the `apply`, the backup is lost with no error at all. Its `data-0` is
  deleted, `db check` says `ok: 300,001 creatures`, and there's no creature called dragon.

**2. An early bestiary with a text such as `1,100` gives an export that can't be loaded.**

With the build of 38848c1 (any from before 6f5f7ae takes such texts), run `init`, `add goblin xp=50`
and `add ogre xp=1,100`. Then, with today's build:

```sh
bestiary db export > saved; bestiary new init; bestiary new apply < saved
```

- Right: `new` has the same values as `db`, by rule 13 in NOTES.md. Or at least `export` refuses and
  names the value, as it does for an old field called `hp*`.
- Seen: `check` passes, `show ogre` gives `xp = 1,100`, and `export` exits with 0 and no warning. But
  `apply` exits with 2, saying `a number has to be written like -1200 or 3/2`, and loads no creature.
  The user finds out only on restoring, and has to edit the export by hand. `find xp=1,100` is refused
  too. An old `dex=−2` with a typeset minus, or a text that ends in a no-break space, also won't load.

### Gaps for the owner to decide
Each was tried. The first three are in NOTES.md.
- `--keep-values` lets a field that an old ancestor cleared come back. A wraith under a ghost that
  clears `armor` gets `armor = 13` when it's moved under an orc. It's an open question in NOTES.md.
- In a script, `add Guard #2 --parent orc hp=9` adds `Guard` with no parent and no values, and exits
  with 0.
- An export that's cut inside its first 16 bytes loads nothing, and exits with 0.
- A script of moves is slow in one long line of descent. Joining 5,000 creatures into a line took 2 s,
  and 20,000 took 54 s. Detaching each of a line of 5,000 took 13 s with `--keep-values`, and 0.1 s
  without. README.md says only that a change reads the creature's ancestors.
- An export that has lost both of its ends, or a piece of its middle, can load in part with exit 0, as
  `hp=1` for `hp=12`.
- An export whose line endings were changed to a bare carriage return loads nothing, and exits with 0.

### What was tried, with nothing else found
- About 1,300 random histories against a separate model in Python: every kind of change, by command and
  by script, numbers at the 64-bit limits, fractions, scalings, and odd or very long names. All three
  plans, the warnings, `show`, `check` and reloading the export agreed with it.
- About 300 bestiaries saved by two old builds, against their exports, through further changes.
- 300 kills during a script of moves, 400 flipped bits or cut files, and 60 writers at once.
- Links to the folder and to its files, copies made of hard links, permissions, a full disk for the
  output, and piping the program into itself.
- An export cut at each byte, alone or joined to another, with a byte order mark or Windows line endings.
- A line of 200,000 scalings, 100,000 children of one parent, and 5,000 different fields.
