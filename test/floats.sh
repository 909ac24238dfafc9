#!/bin/sh
# Converts floats as README.md says to, and tests the checks that come of it.
. test/common.sh

new_project package empty --name floats

# Declares a function that converts as README.md's line with these words says.
advice() {
  call=$(grep -m 1 "$2.*from_float(x, " "$package/README.md" \
    | grep -o 'Time.from_float(x, :[a-z_]*)') \
    || { echo "README.md doesn't say how to round \"$2\"." >&2; exit 1; }
  echo "pub fn $1(x: F64) -> Time { $call else panic(\"not a Time\") }"
}

{
  echo "import chip/setuphold { Time }"
  advice entry "table entry"
  advice margin "margin"
  advice low_end "low end"
  advice high_end "high end"
  advice settling_time "settling time"
  advice next_change "next change"
} > floats.stet

copy_source "$callers/floats.tests" floats.tests
copy_source "$samples" samples.stet
stet test
