#!/bin/sh
# Runs each of README.md's examples as a user would, in a new project that adds this package. It has
# to compile with no warning, and print just what the comments on its `Console.print` lines say.
set -eu
package=$PWD
project=$(mktemp -d)
trap 'rm -rf "$project"' EXIT
cd "$project"
stet new . tool empty
stet add "$package" local/hierarchy

count=$(grep -c '^```stet' "$package/README.md")
for number in $(seq "$count"); do
  awk -v wanted="$number" '/^```/ { inside = /stet/ && ++seen == wanted; next } inside' \
    "$package/README.md" > src/main.stet

  if ! stet check > checked 2>&1 || grep -q 'warning' checked; then
    cat checked
    exit 1
  fi

  sed -n 's|.*Console\.print.* // ||p' src/main.stet > expected
  stet run src/main.stet > printed
  diff expected printed
done
