#!/bin/sh
# Tries every plain type that the package offers in a new library. The types are read from
# setuphold.stet, so one that's added later is tried too.
set -eu

package=$PWD
project=$(mktemp -d)
trap 'rm -rf "$project"' EXIT
cd "$project"

stet new . package empty --name flow > /dev/null
stet add "$package" chip/setuphold > /dev/null

# A PinTiming isn't plain, since only the package may make one.
types=$(sed -En 's/^pub (type|data|table) ([A-Za-z]+).*/\2/p' "$package/setuphold.stet" \
  | grep -vx PinTiming)

# Each can be passed to and from other languages.
echo "import chip/setuphold" > flow.stet
for type in $types; do
  name=$(echo "$type" | tr A-Z a-z)
  echo "export fn echo_$name(value: setuphold.$type) -> setuphold.$type { value }" >> flow.stet
done

for language in python rust go c js; do
  stet release flow.stet --lib "$language" -o "dist/$language"
done
