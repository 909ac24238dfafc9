#!/bin/sh
# Some rules are kept by the compiler, in the caller's own code, so no .tests file can break them.
# This writes small callers, and checks which ones compile.
. test/common.sh

mkdir -p tmp
folder=$(mktemp -d tmp/misuse.XXXXXX)
trap 'rm -rf "$folder"' EXIT

# Checks tests/callers/misuse.stet, with the lines on standard input added to the end of its main.
# An argument is a declaration to add too.
check() {
  {
    sed '$d' "$callers/misuse.stet"
    cat
    printf '}\n\n%s\n' "${1-}"
  } > "$folder/caller.stet"
  stet check "$folder/caller.stet" > "$folder/log" 2>&1
}

fail() {
  echo "$1"
  cat "$folder/log"
  exit 1
}

allowed() {
  check "${2-}" || fail "This should compile: $1"
}

# The error's code is checked too, so that a typo in the caller doesn't count as a refusal.
refused() {
  if check "${3-}"; then fail "This shouldn't compile: $1"; fi
  codes=$(sed -n 's/.*: error: \([a-z-]*\):.*/\1/p' "$folder/log" | sort -u)
  [ "$codes" = "$2" ] || fail "This should be refused with $2 alone: $1"
}

allowed "a lookup that reads a Map" <<'END'
  _ = setuphold.load(pin, wanted => pins.get(wanted))
END

refused "a lookup that edits a Map" capture-edited <<'END'
  _ = setuphold.load(pin, wanted => pins.swap_remove(wanted))
END

refused "a lookup that edits a shared library" capture-edited <<'END'
  var library = Library { pins }
  _ = setuphold.load(pin, wanted => library.remove(wanted))
END

allowed "a lookup that reads through a port" <<'END'
  with Cells = Library { pins } { _ = setuphold.load(pin, wanted => Cells.find(wanted)) }
END

refused "a lookup that edits through a port" effect-not-allowed <<'END'
  with Cells = Library { pins } { _ = setuphold.load(pin, wanted => Cells.evict(wanted)) }
END

allowed "a lookup that reads a file" <<'END'
  _ = setuphold.load(pin, wanted => {
    _ = io.read("cells.lib")
    pins.get(wanted)
  })
END

refused "a lookup that writes a file" effect-not-allowed <<'END'
  _ = setuphold.load(pin, wanted => {
    io.save("cells.lib", "")
    pins.get(wanted)
  })
END

refused "a lookup that fetches over HTTP" effect-not-allowed <<'END'
  _ = setuphold.load(pin, _ => fetch())
END

allowed "a lookup that returns tables which were fetched first" <<'END'
  tables = fetch()
  _ = setuphold.load(pin, _ => tables)
END

refused "a lookup that queries Postgres" effect-not-allowed <<'END'
  with db.Db = db.open_from_settings(db.all_serializable()) {
    _ = setuphold.load(pin, wanted => {
      _ = db.one<Int>("select 1")
      pins.get(wanted)
    })
  }
END

allowed "reading a PinTiming's pin and tables" <<'END'
  timing = setuphold.load(pin, wanted => pins.get(wanted))
  pins[timing.pin] = timing.tables
END

refused "editing tables after they were checked" private-field <<'END'
  var timing = setuphold.load(pin, wanted => pins.get(wanted))
  timing.tables.hold.values[0][0] = -1
END

refused "renaming a PinTiming's pin" private-field <<'END'
  var timing = setuphold.load(pin, wanted => pins.get(wanted))
  timing.pin.name = "SI"
END

refused "making a PinTiming from tables that weren't checked" private-field <<'END'
  _ = PinTiming { pin, tables: pins[pin] }
END

allowed "reading tables from JSON" "data Report is Json { tables: PinTables }" <<'END'
  _ = json.decode<Report>("")
END

refused "reading a PinTiming from JSON" unmet-trait \
  "data Report is Json { timing: PinTiming }" <<'END'
  _ = json.decode<Report>("")
END
