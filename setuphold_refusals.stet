// What the five calls fail with, and how each refusal is worded.
//
// A caller that saves a refusal has a copy of its `text` method in saved/. Any edit to that code,
// even renaming a variable, stops the caller's release until it runs `stet accept`. That's why
// `Rejected` and `MarginsRefused` each build `place`, and don't share a helper.

part of setuphold

pub type Problem =
  | no_tables
  | bad_setup_table(Flaw)
  | bad_hold_table(Flaw)
  | ends_before_start(Slews)

pub data Rejected { pin: Pin, problem: Problem }

pub Rejected is Json

pub Rejected is Shown {
  fn text(self) -> Text {
    match @problem {
      :no_tables => "pin {@pin} has no setup and hold tables"
      :bad_setup_table(flaw) => "pin {@pin} has a bad setup table: {flaw}"
      :bad_hold_table(flaw) => "pin {@pin} has a bad hold table: {flaw}"
      :ends_before_start(slews) => {
        place = "data slew {slews.data} ns and clock slew {slews.clock} ns"
        "pin {@pin} has a window that would end before it starts, at {place}"
      }
    }
  }
}

// The window around this edge would start or end beyond what a Time can hold.
pub data OutOfRange { pin: Pin, edge: Time }

pub OutOfRange is Json

pub OutOfRange is Shown {
  fn text(self) -> Text {
    "pin {@pin}'s window at {@edge} ns is beyond the range of a Time"
  }
}

pub table RangeName | label: Str {
  data_slew         | "data slew"
  clock_slew        | "clock slew"
  edge              | "edge"
}

pub type Reason =
  | reversed_range(RangeName)  // Its low end is above its high end.
  | out_of_range  // An end of the worst window, or a slack, is beyond what a Time can hold.

// A query over ranges that has no answer.
pub data Refused { pin: Pin, reason: Reason }

pub Refused is Json

pub Refused is Shown {
  fn text(self) -> Text {
    match @reason {
      :reversed_range(name) => "pin {@pin}'s {name.label} range has its low end above its high end"
      :out_of_range => "pin {@pin}'s worst window or slack is beyond the range of a Time"
    }
  }
}

pub type MarginProblem =
  | setup_out_of_range  // An entry of that table plus its margin is beyond what a Time can hold.
  | hold_out_of_range
  | ends_before_start(Slews)  // With the margins, the exact setup + hold is negative there.

pub data MarginsRefused { pin: Pin, problem: MarginProblem }

pub MarginsRefused is Json

pub MarginsRefused is Shown {
  fn text(self) -> Text {
    match @problem {
      :setup_out_of_range =>
        "pin {@pin}'s setup table would be beyond the range of a Time with its margin"
      :hold_out_of_range =>
        "pin {@pin}'s hold table would be beyond the range of a Time with its margin"
      :ends_before_start(slews) => {
        place = "data slew {slews.data} ns and clock slew {slews.clock} ns"
        "pin {@pin}'s margins would make its window end before it starts, at {place}"
      }
    }
  }
}
