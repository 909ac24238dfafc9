// `stet accept` wrote this. Don't edit it (stet doc SCHEMAS).
stet 55
program src/main.stet

type ./src/main.Kept in json by std/format.Coded<std/jsonwalk.Format>
  sum -	ee7fed73694ac1c237da45e238293796 read
  step 1 0e70261f	-	b237446e498a57b1	new

copy from_deps/chip_setuphold/internal/axis.stet	Time
  pub type Time = Decimal(6)

copy from_deps/chip_setuphold/internal/axis.stet	Range
  pub data Range { low: Time, high: Time }

copy from_deps/chip_setuphold/internal/grid.stet	import
  import ./axis { Time }

copy from_deps/chip_setuphold/internal/grid.stet	Slews
  pub data Slews { data: Time, clock: Time }

copy from_deps/chip_setuphold/internal/grid.stet	Table
  pub data Table { data_slews: List<Time>, clock_slews: List<Time>, values: List<List<Time>> }

copy from_deps/chip_setuphold/internal/grid.stet	AxisName
  pub table AxisName | label: Str {
    data_slew        | "data slew"
    clock_slew       | "clock slew"
  }

copy from_deps/chip_setuphold/setuphold.stet	import
  import ./internal/axis
  import ./internal/grid

copy from_deps/chip_setuphold/setuphold.stet	Range
  pub type Range = axis.Range

copy from_deps/chip_setuphold/setuphold.stet	Slews
  pub type Slews = grid.Slews

copy from_deps/chip_setuphold/setuphold.stet	Table
  pub type Table = grid.Table

copy from_deps/chip_setuphold/setuphold.stet	AxisName
  pub type AxisName = grid.AxisName

copy src/main.stet	import
  import json { Json }
  import ../from_deps/chip_setuphold/setuphold { AxisName, Range, Slews, Table }

copy src/main.stet	Kept
  data Kept { table: Table, range: Range, slews: Slews, axis: AxisName }

copy src/main.stet	Kept is Json
  Kept is Json { is_saved = true }
