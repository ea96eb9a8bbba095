// The size of a schedule, which `shrink` and `explore` make as small as they can.

pub data Cost { operations: Size, preemptions: Size }

pub fn Cost.is_below(self, other: Cost) -> Bool {
  (@operations, @preemptions) < (other.operations, other.preemptions)
}

Cost is Shown {
  fn text(self) -> Text { cost_text(@operations, @preemptions) }
}

// This takes any integers, since those in a file's heading may not fit in a Cost.
pub fn cost_text(operations: Int, preemptions: Int) -> Text {
  "{operations.with_noun("operation", "operations")}, "
    + preemptions.with_noun("preemption", "preemptions")
}
