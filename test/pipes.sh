#!/usr/bin/env bash
# Gives the built program, PROGRAM, its list through pipes, which the simulated machine can't do.
set -eu
printf 'address,date,kind,label,embeds\nhttp://a.org/,2001-03-04,page,h1,l.gif\n' > list.csv
not_a_file="can't use the list: give it as an ordinary file"

# expect MESSAGE LIST FOLDER
expect() {
  local code=0 said
  said=$("$PROGRAM" "$2" "$3" 2>&1) || code=$?
  if [[ $code != 1 || $said != "editions: $1" ]]; then
    echo "with $2 and $3, it exited with $code and said: $said"
    exit 1
  fi
}

expect "$not_a_file" <(cat list.csv) work
