// The text that a run prints.
import printf
import unicode
import ./ledger { Verdict }
import ./solver { Outcome }
import ./term { Term }

table status(verdict: Verdict) -> Str {
  :converged          => "tolerance met"
  :out_of(:budget)    => "tolerance NOT met: the budget of evaluations ran out"
  :out_of(:memory)    => "tolerance NOT met: memory ran low"
  :out_of(:precision) => "tolerance NOT met: double precision can't reach it"
}

pub fn format(terms: [Term], outcome: Outcome) -> Text {
  var rows: List<List<Text>> = [
    ["line", "weight", "function", "contribution", "error", "evaluations"],
  ]
  for index, term in terms {
    subtotal = outcome.summary.terms[index]
    rows.push([
      "{term.line}",
      "{term.weight}",
      term.name,
      printf.format_double(subtotal.value, 'e', 16),
      printf.format_double(subtotal.error, 'e', 2),
      "{subtotal.evaluations}",
    ])
  }

  // The total error is printed in full, since rounding could carry it across the tolerance.
  total = outcome.summary.total
  unicode.format_table(rows, [:right, :right, :left, :right, :right, :right]) + """

    total        {total.value}
    error        {total.error}
    evaluations  {total.evaluations}
    status       {status(outcome.verdict)}

    """
}
