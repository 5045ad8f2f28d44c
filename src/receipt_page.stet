// A receipt, which compares the clocks and gives the reason for each verdict.
import extra/tui { Run, Style }
import ./calendar { years_text }
import ./delivery { Receipt, Span }
import ./words { bad, good, key_row, plain, quiet, strong, styled }

pub fn title(receipt: Receipt) -> Text { "{receipt.job.cargo} for {receipt.job.customer.title}" }

pub fn rows(receipt: Receipt) -> List<List<Run>> {
  clocks = receipt.clocks
  [
    [styled("                     Loaded   Delivered     Elapsed", quiet)],
    clock_row("Your ship's clock", clocks.ship),
    clock_row("{receipt.job.customer.title}'s clock", clocks.customer),
    clock_row("Map time", clocks.map),
    [],
    deadline_row(receipt),
    freshness_row(receipt),
    [],
  ]
    + money_rows(receipt)
    + [[], key_row([("enter", "see new jobs")])]
}

fn clock_row(name: Str, span: Span) -> List<Run> {
  [
    styled(name.pad_end(18)),
    styled(years_text(span.start).pad_start(9) + years_text(span.end).pad_start(12)),
    styled("{years_text(span.elapsed())} yr".pad_start(12), strong),
  ]
}

fn deadline_row(receipt: Receipt) -> List<Run> {
  (met, due) = (receipt.clocks.customer.end, receipt.job.due)
  reason = "Their clock read {years_text(met)}, due by {years_text(due)}"
  if receipt.is_late {
    [styled("LATE     ", bad), styled("{reason}: {years_text(met - due)} yr over.")]
  } else {
    [styled("ON TIME  ", good), styled("{reason}: {years_text(due - met)} yr to spare.")]
  }
}

fn freshness_row(receipt: Receipt) -> List<Run> {
  (age, limit) = (receipt.clocks.ship.elapsed(), receipt.job.shelf_life)
  reason = "Aged {years_text(age)} yr by your clock, limit {years_text(limit)}"
  if receipt.is_spoiled {
    [styled("SPOILED  ", bad), styled("{reason}: {years_text(age - limit)} yr over.")]
  } else {
    [styled("FRESH    ", good), styled("{reason}: {years_text(limit - age)} yr to spare.")]
  }
}

fn money_rows(receipt: Receipt) -> List<List<Run>> {
  fee_name = if receipt.is_spoiled {
    "Fee (none if spoiled)"
  } else if receipt.is_late {
    "Fee (half if late)"
  } else {
    "Fee"
  }

  var lines: List<List<Run>> = [
    money_row(fee_name, receipt.fee),
    money_row("Tip for freshness", receipt.tip),
    money_row("Fuel", -receipt.fuel_bill),
  ]
  if receipt.tow_bill > 0 { lines.push(money_row("Tow", -receipt.tow_bill)) }
  lines.push(money_row("Total", receipt.profit(), if receipt.profit() > 0 { good } else { bad }))
  lines
}

fn money_row(name: Str, amount: Int, style: Style = plain) -> List<Run> {
  [styled(name.pad_end(22) + "{amount} cr".pad_start(9), style)]
}
