# bestiary

`bestiary` is a command that keeps a tabletop game's creatures in a folder, and searches them. Each
creature can be based on another, and stores only what differs, so a goblin boss can be "a goblin, with
5 more armor". When you change the goblin, every creature that's based on it follows. A search finds
each creature whose value meets your conditions, however it got that value, and says where the value
came from.

## Getting started
Build the program, and put it on your PATH:

```sh
stet release -o out/bestiary
export PATH="$PWD/out:$PATH"
```

The first word of every command is the bestiary's folder. These commands make one called `db`, add
four creatures, and find those whose armor is above 15. The quotes keep `>` from the shell.

```console
$ bestiary db init
$ bestiary db add goblin armor=12 speed=30 kind=humanoid
$ bestiary db add boss --parent goblin armor+=5
$ bestiary db add ghost --parent boss --clear armor kind=undead
$ bestiary db add dragon armor=19 speed=40
$ bestiary db find 'armor>15'
boss: armor = 17 (12 from goblin, +5 from boss)
dragon: armor = 19 (from dragon)
```

The boss adds 5 to its parent's armor, and inherits the rest. The ghost clears its armor, so it has
none. If you give the boss another parent, it and the ghost inherit from that one. A change that would
make a creature its own ancestor is refused.

```console
$ bestiary db reparent boss dragon
$ bestiary db show ghost
ghost < boss < dragon
  armor has no value (cleared by ghost)
  kind = undead (from ghost)
  speed = 40 (from dragon)
$ bestiary db reparent dragon ghost
bestiary: basing dragon on ghost would form a loop
```

## How far you can trust it
It's proved that a search finds just the creatures that you'd find by working out each one by hand,
that a cleared field never falls back to its parent, and that no change forms a loop. Those proofs
suppose that the stored records and indexes give back what was saved, which is only tested. It's also
only tested that commands are read as you typed them, that a change is whole or absent after a kill or
a power cut, and that an export loads as the same creatures.

The full lists are under [What's proved](#whats-proved) and [What's only tested](#whats-only-tested).
[Limits](#limits) has the things that may surprise you, and NOTES.md has the finer rules.

## Reference
The examples here go on with the same `db`.

### Commands
| `bestiary FOLDER …` | What it does |
|-|-|
| `init` | Makes an empty bestiary |
| `add NAME [--parent NAME] [ASSIGNMENT…] [--clear FIELD]` | Adds a creature |
| `set NAME [ASSIGNMENT…] [--clear FIELD] [--inherit FIELD]` | Changes what it says about fields |
| `reparent NAME PARENT [--keep-values]`, `detach NAME [--keep-values]` | Gives it another parent, or none |
| `remove NAME` | Removes one that has no children |
| `show NAME` | Prints its ancestors, and each value with every adjustment to it |
| `find [CONDITION…] [--under NAME] [--explain] [--plan auto\|descend\|upward]` | Lists those that meet every condition, and are descendants of NAME |
| `apply` | Reads the commands that change creatures from standard input, one on each line, and makes all of them or none |
| `export` | Prints every creature, as input for `apply` |
| `check` | Checks the files, and that the indexes match the creatures |

An assignment is `FIELD=VALUE`, `FIELD+=NUMBER`, `FIELD-=NUMBER` or `FIELD*=FACTOR`. A value is a
number or a text. A condition is `FIELD=VALUE`, or compares a number by `<`, `<=`, `>` or `>=`. Put
those four and `*=` in quotes, so that the shell leaves them alone. `--clear` and `--inherit` can be
repeated for different fields, but a second `--parent`, `--under` or `--plan` is bad input.

The exit code is 1 for a refusal, 2 for bad input, and 3 for a damaged store or a failed read or write.

### Numbers and adjustments
A number is whole and fits in 64 bits, or is a fraction such as `1/4`, `3/2` or `-1/8`. A fraction is
in lowest terms, with no plus sign or leading zeros. Its numerator fits in 64 bits, and its
denominator is above 1 and divides 120. Any other value with a slash, such as `80/320`, `1/7` or
`3/day`, is a text, and decimals are refused. Sums are exact, and print whole or in lowest terms.

An adjustment adds to the parent's value, or scales it. A new one replaces the creature's own earlier
one of either kind, so `set boss armor+=2` run twice still gives +2. Adjusting a field that the
creature itself sets or clears is refused, even by 0: give the field a new value, or `--inherit` it
in an earlier command.

A factor is a whole number or a fraction, above 0 and at most 1000. A whole one is exact. A
fractional one rounds the result down to a whole number at that step, so 7 times 3/2 is 10, and -7
times 1/2 is -4. Steps apply in order, from the creature that set the value downward. If a scaling's
result is outside the range of 64-bit whole numbers, the field has no value from there down until
it's replaced, and `show` says where it grew too large.

```console
$ bestiary db add orc cr=1/4 hp=7
$ bestiary db add brute --parent orc 'cr*=2' 'hp*=3/2'
$ bestiary db add veteran --parent brute cr+=3/4 hp+=3
$ bestiary db find 'cr>1/2' 'hp<=13'
veteran: cr = 5/4 (1/4 from orc, *2 from brute, +3/4 from veteran); hp = 13 (7 from orc, *3/2 rounded down from brute, +3 from veteran)
```

### Searches
For each condition, a search either descends from the creatures that set the field, or checks its
candidates upward through their ancestors. It chooses the way that reads less, unless `--plan` names
one, and the answer is the same either way. `--explain` prints what it did.

```console
$ bestiary db find 'speed>=40' kind=undead --explain
# kind = undead: descend (reads at most 1, against about 11 upward): read 1, kept 1
# speed >= 40: check upward (reads about 1): read 2, kept 1
ghost: kind = undead (from ghost); speed = 40 (from dragon)
```

A text, such as `1/7` or `15 (2d8+6)`, is never compared with a number, so `find 'cr<=2'` leaves out
a creature with `cr=1/7`. For each field that a search compares with a number, even by `=`, it prints
one warning on standard error if any creature in the bestiary sets that field to a text. The warning
names one such creature, which may not be one that the rest of the search would have kept.

### Moves
A plain `reparent` or `detach` changes only the creature's parent, and none of its settings, so the
values that it inherits or adjusts may change.

A move with `--keep-values` leaves the creature and its descendants with every value that they had.
If a plain move would change or lose one of the creature's values, it now sets that value itself, in
place of any adjustment, and `--inherit` removes it again. Its other settings stay, and so follow
later changes to the new parent. In `apply`, the values kept are those at that line. The move is
refused if the creature would have to set a number that's too large to type, as a sum may be.

A field that was empty because an old ancestor cleared it stays empty too. If a plain move would give
it a value, the creature now clears it itself, in place of any adjustment, and otherwise its setting
stays. A field that was empty for any other reason is as after a plain move.

```console
$ bestiary db add kobold armor=12 speed=30 tongue=draconic
$ bestiary db add chief --parent kobold armor+=5 speed+=5
$ bestiary db add gnoll armor=15 rage=2 speed=30
$ bestiary db reparent chief gnoll --keep-values
$ bestiary db show chief
chief < gnoll
  armor = 17 (from chief)
  rage = 2 (from gnoll)
  speed = 35 (30 from gnoll, +5 from chief)
  tongue = draconic (from chief)
```

### Names
A new creature's name can't begin with a dash, or have a space of any kind at either end. A field's
name can't begin or end with a dash, or end in `*` or `/`. An en dash, an em dash and a typeset minus
count as `-` does, so `—parent=goblin` and `hp−=2` are bad input, in a script too.

### Scripts and exports
In a script, a line whose first word begins with `#` is a comment. Later in a line, an unquoted `#` that
begins a word starts a comment only if a space, a tab or the line's end follows it. Otherwise the script
is bad input, so write `add 'Guard #2'`. `Guard#2` needs no quotes.

An export begins with the line `# bestiary export` and ends with `# end of export`. If a script has
the first without the second, before its end or the next export, `apply` says that the export was
cut short and changes nothing. So it does for a closing line with no opening line to match. You can
edit an export's commands, and put others before or after it. A script may have neither line, as an
older export does.

### Backups
A copy of the folder is a separate bestiary, even if it's made of hard links.

To restore a backup, move its whole folder into place, as in `mv db db.old; mv backup db`. That's safe
at any moment. A command stays with the folder that it found when it started, so the backup is left as
it was, and a change that's under way is made in `db.old`. If that folder has been removed, the change
fails with exit code 3.

Don't copy or move a backup's files into the folder of a running change. The change checks its files
before each step of saving, and fails with exit code 3 if they've been replaced. But files that arrive
in the instant between a check and its step, or are only partly there, can be damaged. And files that
arrive before the change has its turn, as while `apply` reads its script, are the ones that it changes.

### Bestiaries from older builds
A bestiary from before fractions opens as it is, and each of its texts that's now a fraction counts
as that number. Once you've changed a bestiary, a build from before fractions can no longer read it.
That build calls it damaged, but does it no harm. In an export from before scalings, `hp*=2` set a
field called `hp*`. It now loads as a scaling of `hp`.

A creature whose name is no longer allowed can still be named in every command, and be the parent of
a new one, but no new creature can have such a name. `show` still lists a field whose name is no longer
allowed, and `--inherit` removes it. If the name looks like one of the command's options, put it after
`--`, or join it to its option, as in `--inherit=—clear`.

An older build may have saved a name, a field or a text that `apply` wouldn't load, such as `'goblin '`,
`hp*` or `xp=1,100`. Then `export` prints nothing and exits with 1, and its message names one such
creature and what's wrong. Give such a text a new value, and remove such a field with `--inherit`. For
a name, add the creature again under another, reparent its children, and remove the old one.

## Limits
- A command waits while another is changing the bestiary, and a change waits for readers too. So
  searches that keep overlapping can hold off a change for minutes.
- A zero-width space doesn't count as a space. Like any invisible character, it can make two names
  that look the same.
- A mistyped sign that isn't a dash makes a new field. `hp×=2` sets one called `hp×`, and exits with 0.
- Two conditions in one pair of quotes, as in `find 'kind=undead hp>5'`, are one search for a text,
  which finds nothing and gives no warning.
- A value such as `id=007` is saved as the number 7, so its zeros are lost.
- A sum that's a fraction whose numerator is past 64 bits can't be searched for as `show` prints it.
  `find x=9223372036854775809/2` takes that as a text, and finds nothing.
- An export that's cut inside its opening line, or whose line endings were changed to bare carriage
  returns, is only a comment. `apply` loads nothing from it, and exits with 0.
- An export that has lost both of its ends, or a piece of its middle, can load in part and exit with
  0, even with `hp=1` for `hp=12`.
- Long texts that are added one command at a time, in falling order of name, can take 100 times their
  size on disk. 400 texts of 5,000 bytes took 210 MB.
- A script of moves is slow in one long line of descent. Joining 5,000 creatures into a line took 2 s,
  and 20,000 took 54 s. Detaching each of a line of 5,000 with `--keep-values` took 13 s.

### Speed
With 5,000 creatures, a search or a change took under 20 ms. With 500,000, a change took under 10 ms,
a search 0.1 to 2.5 s, and loading them all 12 s and 640 MB. A change reads the creature's ancestors
and their children, so it took 0.2 s when all 500,000 had one parent. With a scaling on a
tenth of the fields of 500,000 creatures, a narrow search took 0.05 s. A script of 100,000 moves with
`--keep-values` took 9 s, against 7 s without.

In a bestiary from before fractions, a comparison also looks through the field's texts in the index.
That took 0.06 s with 375,000 old fractions, and 0.3 s with 500,000 different texts that begin with
a number. Loading its export into a new bestiary ends that.

Each creature keeps a summary, with an entry for each field that's adjusted below it, or set or
cleared below it by a creature with children. So it's slow when thousands of creatures each have a
field of their own. In one line of descent, 2,000 of them took up to 1 s and 500 MB a command, and
5,000 took 3 s and 3 GB. In a bushy family, a script that gave each a new parent took 4 s for 5,000,
and 22 s for 15,000.

## What's proved
These hold for every input, in calls that don't panic. None says that a command ends, or that its
reads and writes succeed.

**Searches and changes.** These proofs suppose that the stored bestiary has no loops, that its indexes
and summaries are up to date, and that each lookup in them is right and leaves nothing out. That much
is only tested. `src/proofs/assumptions.stet` lists exactly what's supposed.
- Whatever its plan, a search finds just the creatures that resolving each one would find, and any
  source that it gives is the true one. A well-formed search is refused only if `--under` names no
  creature.
- A creature is never found by a field that it or an ancestor cleared, unless the field was replaced
  on the way down.
- If a search compares a field with a number, and any creature has a text there, the search gets a
  text of that field to warn about. Finding it in the index and printing it are only tested.
- No change forms a loop or leaves a creature whose parent is missing.
- A well-formed change is refused only for these reasons, and always for them: it would break the rule
  above, a name is unknown or taken, it adjusts a field that the creature itself sets or clears, or
  `--keep-values` would have to set a number that's too large. A refused change writes nothing.
- A move gives the creature its new parent, and changes no other creature's settings. A plain move
  leaves its own settings alone too. With `--keep-values`, it sets just the values that a plain move
  would change or lose, and clears just the cleared fields that a plain move would give a value. Then
  every creature has each value that it had before, and each field that was empty because it was
  cleared is still empty.
- A creature keeps each of its own values and clearings, unless a change sets, clears or inherits that
  field. An adjustment never takes the place of one.
- The line of descent that `show` is given is the creature's ancestors, in order.
- A summary that's just been worked out never understates how far the creature's children can move a
  field.

**Values and conditions.**
- Multiplying by a whole factor is exact, and by any other gives the largest whole number that isn't
  above the exact result. It gives no value just when that's outside the range of 64 bits.
- A number is printed exactly, and whole or in lowest terms.
- Passing a value from a parent to a child follows the rule for each kind of setting, and names the
  creature that supplied or adjusted it. In `show`, a cleared field has no value until a creature
  below replaces it.
- In the text that `show` prints for a field that was set to a number, the value is what the steps
  printed after it come to, one at a time, or it names the creature at which that grew too large. It
  lists every adjustment below that number, or below the last clearing.
- The text that `find` prints for a number has the value, the scalings and the sums that the search
  found for it, in order.
- Combining a search's conditions loses none, and makes none stricter.

**Storage.** These are about a command's own steps, and not what other programs do meanwhile.
- A command or script saves its changes in one commit, and only if each was tried and none refused.
  Nothing else commits, and only a change or a commit writes a record.
- A commit syncs its new data to the disk before it saves the head that points to it, and succeeds only
  once that head is on the disk too. It never writes over earlier data, and removes the old data file
  only after the head names another.
- A commit writes only through a folder or a file that's open, and never by a path. It checks its files
  before it saves the head, and again before it succeeds. What that check notices is only tested.
- Two names never share a key in the store, and the index keys of one parent, field or text can't be
  taken for another's. The range that a search looks up in the index includes every value that could
  lead to a match.

One rule is checked on every read from the disk: that a block, or the head, matches its checksum.

## What's only tested
Tests check each of these on chosen or generated cases, and no proof covers them.
- That a lookup gives all that was saved: the B+tree and transactions, scanning the index, and updating
  every index entry and summary that a change affects, without disturbing the ancestors' settings.
  Those are compared with plain maps and a plain model on generated histories, and in the built
  program on 20,000 creatures.
- That each line of a script is read and made once, in order.
- That a change stores the settings and the parent that were typed, that `--keep-values` is read from
  a command or a script, and that a commit puts every changed record in the tree.
- That an export loads as the same creatures, and is refused only if a name, a field or a text
  wouldn't load.
- That a kept number is exported in a form that loads as that number.
- That `find` lists each match once, in order, with every field that it tested, and that `show` lists
  every field. That `find` prints the warnings that were found, one for each field. Their whole
  output is compared with the model's, after generated commands.
- That a change is whole or absent after a kill, a power cut or a failing disk at each file operation,
  and that two commands at once act as if one ran after the other. Those are simulated, and a script
  also kills the real program.
- That a flipped bit, or a file that's missing or cut short, gives an error or the right answer, and
  that `check` reports it.
- That a folder that's moved in before any file operation of a change is left as it was, and that the
  change is made in the old one or fails. A script also does that to the real program.
- That other files in the folder are left alone, that permissions are kept, and that a copy made of
  hard links is a separate bestiary.
- That an export that's cut at any byte, or has lost its beginning, loads all of its creatures or none.
- That an old bestiary has the same values, searches and export as a new one with the same creatures,
  before and after changes. That's tried on generated ones, and on one that the old build saved.
- That a descent reads few records when there are scalings.
- Reading commands, names, comments, fractions and conditions, including whether `<` or `<=` takes in
  its bound.
- The planner's estimates, `export`, exit codes, and the rest of the wording.

## How it works
The names in parentheses are modules in `src/`.
- **Commands** (`main`, `commands`, `syntax`, `script`, `exports`, `report`). A command or a script is
  read whole, and then runs as one transaction.
- **Numbers** (`numbers`, `old_format`). A number is held as a count of 120ths. Records from before
  that are converted as they're read, and saved in the new form when they're next written.
- **Storage** (`home`, `blocks`, `tree`, `store`). Records and indexes share a copy-on-write B+tree with
  checksums. A commit adds nodes, syncs them, and replaces a small head file in one step. The data
  file is rewritten once most of it is old nodes. The files are `head`, `data-N`, and during a
  rewrite `.rewriting-N`.
- **Indexes** (`records`, `catalog`, `index`, `summary`, `stretch`). Only explicit values are indexed.
  Each creature keeps a summary with its *reach*, which is how far its descendants' adjustments can
  move each field. That's how a search for armor above 15 knows to start at the goblin's 12, and
  which families it can skip. For descendants below a scaling, the reach is a range of multipliers
  and a range of amounts to add. The children that lead to a scaling have an index too, so if only
  they can match, no others are read.
- **Searching** (`planner`, `downward`, `descent`, `upward`). A descent starts at indexed values,
  shifts the bounds at each addition, starts again from the result of each scaling, and stops where
  the field is replaced or cleared. For each condition, the planner compares the records that a
  descent would read with those that checking the remaining candidates upward would, and takes the
  cheaper.
- **Moving** (`changes`, `keeping`). `--keep-values` resolves the creature's old line of descent and
  the new parent's, and writes the new parent and the kept values as one record.

Each claim stands with the function that it's about, and the lemmas are in `src/proofs/`. A module's
tests are beside it. `src/end_to_end/` runs whole commands on a simulated machine, with a file for each
subject, and the scripts in `test/` run the built program. To check everything, run
`stet prove --thorough` and then `stet test --thorough --scripts`.
