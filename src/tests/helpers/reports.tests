// Takes a report apart.

pub fn flags_of(report: Str) -> List<Text> {
  report.split_text("\n\n").filter(part => part.starts_with("  ")).map(flag => "{flag.trim()}")
}

// The label and lines of each flag, as in "UNCLEAR, lines 2, 3".
pub fn headlines(report: Str) -> List<Text> { flags_of(report).map(flag => "{flag.cut(':').0}") }

pub fn convicts(report: Str) -> Bool {
  flags_of(report).any(flag => flag.starts_with("IMPOSSIBLE"))
}
