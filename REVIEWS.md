# Reviews

## 2027-01-09, second review, at eaf1982
This looked where the review below didn't. It found one small bug. The code hasn't changed since that
review, so its two bugs are still open.

### Bug
**1. Today's build accepts a field or a name that makes the whole export unloadable.**

The dash in `—parent` is an em dash, which is what smart punctuation makes of `--`.

```sh
bestiary db init; bestiary db add goblin hp=7; bestiary db add orc
bestiary db set orc —parent=goblin
bestiary db export > saved; bestiary new init; bestiary new apply < saved
```

- Right: either `set` refuses the word, or `new` gets both creatures. README.md says that `export`
  prints every creature as input for `apply`, and NOTES.md allows this as a field's name.
- Seen: `set` exits with 0, and gives the orc a field called `—parent`. `check` passes, and `export`
  exits with 0 and no warning. But `apply` exits with 2, saying `line 3: unknown option "—parent"`, and
  loads no creature. The user finds out only on restoring, and has to edit the export by hand.
- An en dash does the same, and so does a creature that's added by `add -- —clear`. Other names that
  begin with such a dash, such as `—Unnamed`, load. Unlike bug 2 below, this needs no old bestiary.

### Gaps for the owner to decide
Each was tried.
- Searches that keep overlapping can hold off a change for minutes. On 200,000 creatures, with four
  shells each repeating a `find` of 0.5 s, one `set` waited 83 s. With six, it was still waiting when I
  stopped it after 120 s. On 20,000 creatures, with eight, it waited 3 s. NOTES.md says only that a change
  waits for readers too.
- Long texts that are added one command at a time, in falling order, can take 100 times their size on
  disk. Adding `c1399` down to `c1000`, each with the same `lore` of 5,000 bytes, made a folder of
  210 MB, against 12 MB in rising order and 2 MB as an export. The answers stay right.
- A mistyped sign makes a new field, with exit 0. `set goblin hp−=2`, with a typeset minus, sets a field
  called `hp−` and leaves `hp` alone, and `hp×=2` is the same. Yet the value `−2` is refused.
- Two conditions in one pair of quotes, as in `find 'kind=undead hp>5'`, are one search for a text, which
  finds nothing and gives no warning.
- A sum whose numerator is past 64 bits can't be searched for as `show` prints it.
  `find x=9223372036854775809/2` takes that as a text, and finds nothing. A whole sum that large is found.
- A value such as `id=007` is saved as the number 7, so its zeros are lost.
- An older build calls a bestiary that today's build has changed "damaged", though it does it no harm.

### What was tried, with nothing else found
- 7,500 searches with `--explain` against a separate model. The matches agreed, no descent read more
  than its "at most", and the planner never chose a descent that it had costed as the dearer.
- About 2,000 creatures whose names, fields and texts were made of quotes, backslashes, `#`, invisible
  characters and the export's own marks, through `find`, `export` and `apply`.
- Misspelled, shortened and negated options, a creature or a folder called `help`, and folders whose names
  have a newline or aren't UTF-8.
- Closed standard streams, a script on a non-blocking pipe, SIGINT, SIGTERM and SIGHUP while one is being
  read, and a limit on file size that's reached during a commit.
- A bestiary inside another's folder under the name `data-1`, and a copy made of symbolic links.
- The build of 57f35f4 reading and changing a bestiary that today's build has written.
- Removing 200,000 siblings or a line of 100,000 in one script, 100 conditions in one search, a template
  with 300 fields and 20,000 children, and texts of 5 KB on 5,000 creatures. No command took over 4 s.

## 2027-01-09, at e322e5c
Two bugs were found. Neither is in a search or in `--keep-values`.

### Bugs, worst first
**1. A change that's under way ruins a bestiary that's moved into its place, and reports success.**

```sh
bestiary db init; bestiary db add goblin hp=7
bestiary backup init; bestiary backup add dragon hp=200
seq 300000 | sed 's/.*/add c& --parent goblin hp+=&/' > big
bestiary db apply < big & p=$!
until ls -l /proc/$p/fd | grep -q data-0; do sleep .02; done   # it has opened the bestiary
mv db db.old; mv backup db                                     # restore the backup
bestiary db check                                              # ok: 1 creature
wait $p; bestiary db check; bestiary db.old check
```

- Right: the restored bestiary still has its dragon. `apply` either fails, or makes its whole change in
  one of the two. By rule 4 in NOTES.md, a change that was reported as done isn't lost.
- Seen, in both of two runs: `apply` exits with 0 and prints nothing. Then `check` and `show dragon`
  say `db is damaged: db/data-0 is cut short`. `db.old` has only the goblin, so the backup is
  unreadable and the 300,000 creatures are in neither.
- With `cp -al db snap` before the `apply`, the backup is lost with no error at all. Its `data-0` is
  deleted, `db check` says `ok: 300,001 creatures`, and there's no creature called dragon.

**2. An early bestiary with a text such as `1,100` gives an export that can't be loaded.**

With the build of 38848c1 (any from before 6f5f7ae takes such texts), run `init`, `add goblin xp=50`
and `add ogre xp=1,100`. Then, with today's build:

```sh
bestiary db export > saved; bestiary new init; bestiary new apply < saved
```

- Right: `new` has the same values as `db`, by rule 13 in NOTES.md. Or at least `export` refuses and
  names the value, as it does for an old field called `hp*`.
- Seen: `check` passes, `show ogre` gives `xp = 1,100`, and `export` exits with 0 and no warning. But
  `apply` exits with 2, saying `a number has to be written like -1200 or 3/2`, and loads no creature.
  The user finds out only on restoring, and has to edit the export by hand. `find xp=1,100` is refused
  too. An old `dex=−2` with a typeset minus, or a text that ends in a no-break space, also won't load.

### Gaps for the owner to decide
Each was tried. The first three are in NOTES.md.
- `--keep-values` lets a field that an old ancestor cleared come back. A wraith under a ghost that
  clears `armor` gets `armor = 13` when it's moved under an orc. It's an open question in NOTES.md.
- In a script, `add Guard #2 --parent orc hp=9` adds `Guard` with no parent and no values, and exits
  with 0.
- An export that's cut inside its first 16 bytes loads nothing, and exits with 0.
- A script of moves is slow in one long line of descent. Joining 5,000 creatures into a line took 2 s,
  and 20,000 took 54 s. Detaching each of a line of 5,000 took 13 s with `--keep-values`, and 0.1 s
  without. README.md says only that a change reads the creature's ancestors.
- An export that has lost both of its ends, or a piece of its middle, can load in part with exit 0, as
  `hp=1` for `hp=12`.
- An export whose line endings were changed to a bare carriage return loads nothing, and exits with 0.

### What was tried, with nothing else found
- About 1,300 random histories against a separate model in Python: every kind of change, by command and
  by script, numbers at the 64-bit limits, fractions, scalings, and odd or very long names. All three
  plans, the warnings, `show`, `check` and reloading the export agreed with it.
- About 300 bestiaries saved by two old builds, against their exports, through further changes.
- 300 kills during a script of moves, 400 flipped bits or cut files, and 60 writers at once.
- Links to the folder and to its files, copies made of hard links, permissions, a full disk for the
  output, and piping the program into itself.
- An export cut at each byte, alone or joined to another, with a byte order mark or Windows line endings.
- A line of 200,000 scalings, 100,000 children of one parent, and 5,000 different fields.
