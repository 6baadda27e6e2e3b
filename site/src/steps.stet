// The page's tabs, and which one is showing.

pub table Step | label: Str {
  records      | "Records"
  differences  | "Differences"
  settled      | "Settled list"
  plan         | "Plan"
  answers      | "All answers"
}

pub var current = Step.records

pub fn go_to(step: Step) { @current = step }
