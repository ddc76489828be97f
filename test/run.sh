#!/bin/sh
# Runs the built program, $PROGRAM, on the example portal and a real disk.
set -eu

same() { [ "$1" = "$2" ] || { echo "expected '$2', but got '$1'"; exit 1; }; }

cp -R "$(dirname "$0")/../example" portal
"$PROGRAM" portal site > report

# All twelve trees are complete, and Marathi borrows the page whose picture it lacks.
same "$(ls site/live | wc -l)" 12
for tree in site/live/*; do
  same "$(cd "$tree" && cat index.html ration.html counter.svg style.css > /dev/null && echo ok)" ok
done
grep -qx '  ration.html: its picture counter.svg is missing; using hi' report
same "$(readlink site/live/mr/ration.html)" ../hi/ration.html
same "$(readlink site/live/mr/counter.svg)" ../hi/counter.svg
same "$(readlink site/live/kn/index.html)" ../en/index.html

# The picture arrives. Marathi's links become files, and Hindi's files aren't touched.
hindi=$(stat -L -c '%i %y' site/live/hi/*)
echo '<svg/>' > portal/content/mr/counter.svg
"$PROGRAM" portal site > report
grep -qx 'mr: 2 of 2 translated' report
same "$(stat -c %F site/live/mr/ration.html)" 'regular file'
cmp site/live/mr/counter.svg portal/content/mr/counter.svg
cmp site/live/hi/counter.svg portal/content/hi/counter.svg
same "$(stat -L -c '%i %y' site/live/hi/*)" "$hindi"

# A name needn't be UTF-8, a pipe isn't waited on, and a large file is compared to its last byte.
odd=$(printf 'caf\351 1.txt')
echo odd > "portal/content/en/$odd"
mkfifo portal/content/hi/pipe.html
head -c 5000000 /dev/zero > portal/content/en/film.mp4
"$PROGRAM" portal site > report
grep -q '^ignored: content/hi/pipe.html' report
printf x | dd of=portal/content/en/film.mp4 bs=1 seek=4999999 conv=notrunc 2> /dev/null
"$PROGRAM" portal site > report

# Hindi's identical film is stored once, even for Marathi, until its last byte differs.
cp portal/content/en/film.mp4 portal/content/hi/film.mp4
"$PROGRAM" --link-identical portal site > report
grep -qx '  identical to en, so linked: 1' report
same "$(readlink site/live/hi/film.mp4)" ../en/film.mp4
same "$(readlink site/live/mr/film.mp4)" ../en/film.mp4
printf y | dd of=portal/content/hi/film.mp4 bs=1 seek=4999999 conv=notrunc 2> /dev/null
"$PROGRAM" --link-identical portal site > report
same "$(readlink site/live/mr/film.mp4)" ../hi/film.mp4
cmp site/live/mr/film.mp4 portal/content/hi/film.mp4

# The links survive a move.
mv site moved
same "$(cat "moved/live/ta/$odd")" odd
cmp moved/live/ta/film.mp4 portal/content/en/film.mp4

# A wrong umask doesn't outlast its run, whether it was too narrow or too wide.
permissions() { (cd "$1" && stat -c '%a %n' live live/* live/*/*); }
top=$(stat -c %a moved)
for mask in 077 022 000 027; do
  (umask $mask && "$PROGRAM" portal moved && "$PROGRAM" portal "first-$mask") > report
  same "$(permissions moved)" "$(permissions "first-$mask")"
done
same "$(stat -c %a moved moved/live moved/live/hi/index.html | tr '\n' ' ')" "$top 750 640 "

# Under the same umask again, the files keep their dates.
hindi=$(stat -L -c '%i %y' moved/live/hi/*)
(umask 027 && "$PROGRAM" portal moved) > report
same "$(stat -L -c '%i %y' moved/live/hi/*)" "$hindi"
