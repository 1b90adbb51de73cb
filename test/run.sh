#!/bin/sh
# Runs the built program, $PROGRAM, with its own Python, on real files.
set -eu

mkdir meet
cd meet
printf 'athlete,name,preferred\n1,Zoë [Dvořák],\n2,Paweł [Nowak],\n' > entries.csv
printf 'heat,athlete\nFinal,1\nFinal,2\n' > heats.csv
printf 'display,width,characters,capitals,forms\nbib,8,A-Z,all_names,{family}\n' > displays.csv
printf 'letter,substitute\n' > substitutes.csv
cd ..

code=0
"$PROGRAM" meet > out 2> err || code=$?
test "$code" = 1
diff - out <<END
display,athlete,name,label,problem
bib,1,Zoë Dvořák,DVORAK,
bib,2,Paweł Nowak,,no approved substitute for ł (U+0142)
END

echo 'ł,l' >> meet/substitutes.csv
"$PROGRAM" meet > out
grep -qx 'bib,2,Paweł Nowak,NOWAK,' out

# A label that has been issued outlasts a change to the name.
printf 'athlete,name,preferred\n1,Zoë [Novak],\n2,Paweł [Nowak],\n' > meet/entries.csv
"$PROGRAM" meet > out
grep -qx 'bib,1,Zoë Novak,DVORAK,' out
printf 'display,athlete,label\nbib,1,DVORAK\nbib,2,NOWAK\n' | diff - meet/issued.csv

# A link to a missing events.csv mustn't be taken to mean that there are no events.
ln -s moved.csv meet/events.csv
code=0
"$PROGRAM" meet > out 2> err || code=$?
test "$code" = 2
test ! -s out
grep -q events.csv err
