#!/bin/sh
# rush.sh INBOX: twenty students send their forms. Most take their time.
set -e
cd "$1"

for n in $(seq 20); do
  mkdir "student$n"
  if [ "$n" != 13 ]; then sleep 0.1; fi
  echo "the form of student $n" > "student$n/form.pdf"
  echo "a photo" > "student$n/photo.jpg"
done
