// What check and split print.
import ./check { Report }
import ./fault { Fault, Scope }
import ./history { History }
import ./split { Balance }
import ./totals { Totals }

pub fn of_history(history: History) -> Text { "earlier batches: {history.batch_count()}\n" }

// Returns a line for each fault, and then the verdict.
pub fn of_report(report: Report) -> Text {
  var out = fault_lines(:batch, report.batch_faults) + fault_lines(:entry, report.entry_faults)
  for faults in report.call_faults { out.add(fault_lines(:call, faults)) }
  out + verdict(report) + "\n"
}

fn fault_lines(scope: Scope, faults: [Fault]) -> Text {
  faults.map(fault => "{scope.name.pad_end(5)} {fault.line()}\n").join("")
}

fn verdict(report: Report) -> Text {
  faults = report.fault_count().with_noun("fault", "faults")
  if report.is_spoiled() { return "{faults}, and the whole batch is spoiled" }
  faulty = report.call_faults.count(found => not found.is_empty())
  "{faults}, spoiling {faulty.with_commas()} of {report.call_faults.size.with_noun("call", "calls")}"
}

pub fn of_balance(balance: Balance) -> Text {
  row("", ["calls", "charges", "amount", "tax"])
    + totals_row("accepted", balance.accepted)
    + totals_row("returned", balance.returned)
    + totals_row("original", balance.original)
}

fn totals_row(label: Str, totals: Totals) -> Text {
  row(label, ["{totals.calls}", "{totals.charges}", "{totals.amount}", "{totals.tax}"])
}

fn row(label: Str, cells: [Text]) -> Text {
  "{label.pad_end(8)} {cells.map(cell => cell.pad_start(12)).join(" ")}\n"
}
