// What the callers of test/misuse.sh have in common. Each adds its own lines before the last brace.
import io
import json { Json }
import setuphold { Pin, PinTables, PinTiming }
import web
import server/db
import /tests/samples { d_pin }

port Cells {
  find(pin: Pin) readonly -> PinTables?
  evict(pin: Pin) -> PinTables?
}

shared type Library { pins: Map<Pin, PinTables> }

fn Library.remove(edit self, pin: Pin) -> PinTables? { @pins.swap_remove(pin) }

Library is Cells {
  fn find(self, pin: Pin) -> PinTables? { @pins.get(pin) }
  fn evict(edit self, pin: Pin) -> PinTables? { @remove(pin) }
}

data Fetched is Json { tables: PinTables }

fn fetch() -> PinTables? {
  :ok(fetched) = web.get_json<Fetched>("https://cells.example/d") else return none
  fetched.tables
}

fn main() {
  pin = d_pin
  var pins = Map<Pin, PinTables>()
}
