#!/bin/sh
# Releases README.md's first example in a new project, as a user would. That checks the package's
# generic code again, which nothing in this project can show. slow/releases.sh carries on from here.
set -eu

package=$PWD
scratch=$(mktemp -d)
trap 'rm -rf "$scratch"' EXIT
stet new "$scratch/caller" tool empty > /dev/null
cd "$scratch/caller"
stet add "$package" load/boundary

# Releases the program on standard input, which then has to print $1.
release() {
  cat > src/main.stet
  nice stet release  # The scripts that run beside this one are timed.
  out/main > "$scratch/printed"
  printf '%s\n' "$1" | diff - "$scratch/printed"
}

# README.md's first block in the language $1.
first_block() {
  awk -v start="\`\`\`$1" 'inside && /^```/ { exit } inside; $0 == start { inside = 1 }' \
    "$package/README.md"
}

first_block stet | release "$(first_block text)"
