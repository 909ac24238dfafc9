#!/bin/sh
# Tries every plain type that the package offers in a new library. The types are read from
# setuphold.stet and its parts, so one that's added later is tried too.
. test/common.sh

new_project package empty --name flow

# A PinTiming isn't plain, since only the package may make one.
parts=$(grep -lx "part of setuphold" "$package"/*.stet)
types=$(sed -En 's/^pub (type|data|table) ([A-Za-z]+).*/\2/p' "$package/setuphold.stet" $parts \
  | grep -vx PinTiming)

# The package can't drop a type, so fewer than it has had means that the search missed some.
[ "$(echo "$types" | wc -l)" -ge 21 ] || { echo "Only these types were found:" $types; exit 1; }

# Each can be in a caller's JSON, and is read back equal.
printf 'import json { Json }\nimport chip/setuphold\n' > reports.stet
for type in $types; do
  cat >> reports.stet <<END
data ${type}Report is Json { value: setuphold.$type }

test "a $type is read back" (report: ${type}Report) {
  expect json.decode<${type}Report>(json.encode(report)) == report
}
END
done

stet test reports.stet
rm reports.stet

# Each can be passed to and from other languages.
echo "import chip/setuphold" > flow.stet
for type in $types; do
  name=$(echo "$type" | tr A-Z a-z)
  echo "export fn echo_$name(value: setuphold.$type) -> setuphold.$type { value }" >> flow.stet
done

for language in python rust go c js; do
  stet release flow.stet --lib "$language" -o "dist/$language"
done

# Two modules in internal/ are pub for that. None can be imported, or shows a caller anything but
# those types.
for file in "$package"/internal/*.stet; do
  echo "import chip/setuphold/internal/$(basename "$file" .stet)" > peek.stet
  stet check peek.stet 2>&1 | grep -q "error: unknown-module"
done

rm peek.stet
shown=$(cat $(grep -lx "pub module" "$package"/internal/*.stet) \
  | sed -En 's/^pub (spec |proof |inline )?(fn|const|type|data|table) ([A-Za-z_.]+).*/\3/p')
for name in $shown; do
  echo "$types" | grep -qx "$name" || { echo "internal/ shows callers $name."; exit 1; }
done
