#!/usr/bin/env bash
# Gives the built program, PROGRAM, its list through pipes and descriptors, which the simulated
# machine doesn't have. If it refuses to start, it has to name the argument that's at fault.
set -eu
printf 'address,date,kind,label,embeds\nhttp://a.org/,2001-03-04,page,h1,l.gif\n' > list.csv

# expect PATTERN LIST FOLDER
expect() {
  local code=0 said
  said=$("$PROGRAM" "$2" "$3" 2>&1) || code=$?
  if [[ $code != 1 || $said != "editions: "$1 ]]; then
    echo "with $2 and $3, it exited with $code and said: $said"
    exit 1
  fi
}

# These lists can be read, but have no place on a disk.
not_a_file="can't use the list: give it as an ordinary file"
expect "$not_a_file" <(cat list.csv) work
expect "$not_a_file" /dev/fd/3 work 3<<< "$(cat list.csv)"
cp list.csv removed.csv
{ rm removed.csv; expect "$not_a_file" /dev/fd/3 work; } 3< removed.csv

# These lists are accepted. A bad editions.json stops the program before it needs a terminal.
mkdir spoiled
echo nonsense > spoiled/editions.json
accepted="can't use editions.json: *"
expect "$accepted" /dev/fd/3 spoiled 3< list.csv
expect "$accepted" /dev/stdin spoiled < <(cat list.csv)
ln -s /dev/fd/3 link.csv
expect "$accepted" link.csv spoiled 3< <(cat list.csv)

# The export folder is a link to itself.
mkdir looped
ln -s export looped/export
expect "can't use the folder: \"looped/export\": *" list.csv looped
expect "can't use the folder: \"looped/export\": *" /dev/stdin looped < <(cat list.csv)
expect "can't make the folder: *" list.csv list.csv
