#!/bin/sh
# Adds the package to a new project, with no grants, and runs README.md's example there.
set -eu

package=$PWD
project=$(mktemp -d)
trap 'rm -rf "$project"' EXIT
cd "$project"

stet new . tool empty > /dev/null
stet add "$package" chip/setuphold > /dev/null
sed -n '/^```stet$/,/^```$/{/^```/!p;}' "$package/README.md" > src/main.stet

# The example says what it prints, in a comment.
expected=$(sed -n 's|.*Console.print(.*)  // ||p' src/main.stet)
printed=$(stet run)
if [ -z "$expected" ] || [ "$printed" != "$expected" ]; then
  echo "README.md's example printed \"$printed\", and not \"$expected\"."
  exit 1
fi
