// Types that setuphold.stet offers to callers. axis_math.stet works on them.
//
// A caller can only export a type to Python, Rust or Go if a pub module declares it. Importers
// still can't import this one, since it's in a subfolder, but `stet doc` shows them what's in it.
// The types can't move to setuphold.stet, because a caller's saved data knows each by its module.

pub module

// A time in nanoseconds, exact to the femtosecond.
pub type Time = Decimal(6)

// The times from `low` to `high`, both included. A caller can build one whose ends are reversed, so
// that a query can refuse it with the pin named.
pub data Range { low: Time, high: Time }
