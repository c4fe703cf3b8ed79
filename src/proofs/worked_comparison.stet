// Why the lines that are shown in a column of the working add up.
part of worked_comparison

spec fn is_shown(shown: u64, line: Line) -> Bool { ((shown >> Int(line)) & 1) == 1 }

// Says that `total` is shown, and is the sum of the lines that are shown above it, from `first` on.
spec fn WorkingColumn.adds_up(self, shown: u64, first: Line, total: Line) -> Bool {
  opaque

  sum = Line.all.sum(line => {
    is_counted = Int(first) <= Int(line) < Int(total) and is_shown(shown, line)
    if is_counted { @amounts[Int(line)] } else { 0 }
  })

  is_shown(shown, total) and @amounts[Int(total)] == sum
}

proof fn shown_lines_add_up(
  column: WorkingColumn,
  shown: u64,
  source: Assessment,
  plan: Plan,
  figures: Figures,
) {
  require source.is_under(plan.rules(), figures)
  require column.amounts == amounts_in(source.working, figures)
  require every line: Line {
    if line.is_always_shown or column.amounts[Int(line)] != 0 { is_shown(shown, line) }
  }

  claim column.adds_up(shown, :profit, :income), column.adds_up(shown, :band_tax, :payable)

  monotonic.working_adds_up(source.working, plan.rules(), figures)
}
