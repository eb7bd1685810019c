#!/bin/sh
# Tests the output and exit codes of the built program, $PROGRAM. It runs in an empty folder.
set -eu

"$PROGRAM" db init
"$PROGRAM" db add goblin armor=12
"$PROGRAM" db add boss --parent goblin armor+=5

"$PROGRAM" db show boss > out
diff - out <<'END'
boss < goblin
  armor = 17 (12 from goblin, +5 from boss)
END

code=0
"$PROGRAM" db reparent goblin boss 2> err || code=$?
[ "$code" = 1 ]
grep -q 'would form a loop' err
