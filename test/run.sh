#!/bin/sh
# Tests the output and exit codes of the built program, $PROGRAM. It runs in an empty folder.
set -eu

"$PROGRAM" db init
"$PROGRAM" db add goblin armor=12
"$PROGRAM" db add boss --parent goblin armor+=5

"$PROGRAM" db show boss > out
diff - out <<'END'
boss < goblin
  armor = 17 (12 from goblin, +5 from boss)
END

code=0
"$PROGRAM" db reparent goblin boss 2> err || code=$?
[ "$code" = 1 ]
grep -q 'would form a loop' err

"$PROGRAM" db add orc armor='13 (hide)'
"$PROGRAM" db find 'armor>12' > out 2> err
echo 'boss: armor = 17 (12 from goblin, +5 from boss)' | diff - out
echo "bestiary: warning: orc sets armor to the text 13 (hide), and texts weren't compared" | diff - err
