// Saves a pin, its answers and its refusals, which between them hold every plain type. Its saved/
// is from when setuphold.stet declared its types itself.
import json { Json }
import setuphold {
  Check, MarginsRefused, OutOfRange, Pin, PinTables, Ranges, Refused, Rejected, Slews, Window,
}

data Kept {
  pin: Pin,
  tables: PinTables,
  slews: Slews,
  window: Window,
  ranges: Ranges,
  check: Check,
  rejected: Rejected,
  out_of_range: OutOfRange,
  refused: Refused,
  margins_refused: MarginsRefused,
}

Kept is Json { is_saved = true }

fn main() { Console.print("{json.try_decode<Kept>("") is none}") }
