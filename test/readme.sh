#!/bin/sh
# Adds the package to a new project, with no grants, releases README.md's example, and runs it.
. test/common.sh

new_project tool empty
sed -n '/^```stet$/,/^```$/{/^```/!p;}' "$package/README.md" > src/main.stet

# `stet run` wouldn't do, since it skips the proofs that a release needs.
stet release

# The example says what it prints, in a comment.
expected=$(sed -n 's|.*Console.print(.*)  // ||p' src/main.stet)
printed=$(out/main)
if [ -z "$expected" ] || [ "$printed" != "$expected" ]; then
  echo "README.md's example printed \"$printed\", and not \"$expected\"."
  exit 1
fi
