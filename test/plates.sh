#!/bin/sh
# Tests what the built program does with --plates on a real disk. It runs in an empty folder.
set -eu

make_plates() {
  code=0
  "$PROGRAM" --smallest 50 --plates "$1" || code=$?
}

# Whatever has the name is left alone, and so is whatever a link leads to.
mkdir taken
cd taken
mkdir empty
echo old > file
ln -s nowhere broken
ln -s empty link
before=$(ls -AlR)
for name in empty empty/ file file/ broken broken/ link . ..; do
  make_plates $name > ../out 2> ../err
  [ $code = 2 ] || { echo "$name: exit code $code"; exit 1; }
  [ ! -s ../out ]
  grep -q exists ../err
  [ "$(ls -AlR)" = "$before" ]
done
cd ..

# The folder holds just the plates and the proof, which others may read as they may any file.
umask 022
make_plates fish > out
[ $code = 0 ]
[ "$(ls -A fish)" = "$(cut -d ' ' -f 1 out; echo proof.svg)" ]
[ "$(stat -c %a fish fish/plate-1.svg | tr '\n' ' ')" = '755 644 ' ]

# A list that can't be printed is reported, and doesn't cost the plates.
make_plates unlisted > /dev/full 2> err
[ $code = 0 ]
grep -q 'list was lost' err
diff -r fish unlisted
