// Saves the types that make up a table. Its saved/ is from before `Flaw` could be in JSON.
import json { Json }
import setuphold { AxisName, Range, Slews, Table }

data Kept { table: Table, range: Range, slews: Slews, axis: AxisName }
Kept is Json { is_saved = true }

fn main() { Console.print("{json.try_decode<Kept>("") is none}") }
