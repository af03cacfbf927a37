#!/bin/sh
# Adds this package to an empty project, as a user would, and runs README.md's examples there.
. test/helpers/importing.sh

# Each example is a whole program.
awk '/^```/ { inside = $0 == "```stet"; count += inside; next }
     inside { print > ("example" count ".txt") }' "$package/README.md"

for example in example*.txt; do
  cp "$example" src/main.stet

  # A program with no claims has nothing to prove. But a `proved require` on a `pub` function here
  # makes every importer prove the package again, which is slow and can fail for their comparison.
  stet prove > report 2>&1 || { cat report; exit 1; }
  if grep '^Proved' report; then
    echo "an importer with no claims had to prove the package's" >&2
    exit 1
  fi

  stet build -o example
  ./example > printed

  # The lists in the example's comments are what it should print, one to a line.
  sed -n 's|.*// ||p' src/main.stet | grep -o '\[[^]]*\]' > promised
  test -s promised
  diff promised printed
done
