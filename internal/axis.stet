// Types that setuphold.stet offers to callers. axis_math.stet works on them.

// A time in nanoseconds, exact to the femtosecond.
pub type Time = Decimal(6)

// The times from `low` to `high`, both included. A caller can build one whose ends are reversed, so
// that a query can refuse it with the pin named.
pub data Range { low: Time, high: Time }
