// A receipt, which compares the clocks and gives the reason for each verdict.
import extra/tui { Run, Style }
import ./calendar { years_text }
import ./delivery { Receipt, Span }
import ./rounds { Round }
import ./words { bad, good, key_row, plain, quiet, strong, styled }

pub fn title(receipt: Receipt) -> Text { "{receipt.job.cargo} for {receipt.job.customer.title}" }

// `round` is the one that the parcel belongs to, as it stands after this receipt.
pub fn rows(receipt: Receipt, round: Round? = none) -> List<List<Run>> {
  clocks = receipt.clocks
  has_more_stops = round is some(in_hand) and not in_hand.is_over()
  next = if has_more_stops { "choose the next stop" } else { "see new jobs" }
  [
    [styled("                     Loaded   Delivered     Elapsed", quiet)],
    clock_row("Your ship's clock", clocks.ship),
    clock_row("{receipt.job.customer.title}'s clock", clocks.customer),
    clock_row("Map time", clocks.map),
    [],
    deadline_row(receipt),
    freshness_row(receipt),
    [],
  ]
    + money_rows(receipt, round)
    + [[], key_row([("enter", next)])]
}

fn clock_row(name: Str, span: Span) -> List<Run> {
  [
    styled(name.pad_end(18)),
    styled(years_text(span.start).pad_start(9) + years_text(span.end).pad_start(12)),
    styled("{years_text(span.elapsed())} yr".pad_start(12), strong),
  ]
}

fn deadline_row(receipt: Receipt) -> List<Run> {
  (met, due) = (receipt.clocks.customer.end, receipt.job.due)
  reason = "Their clock read {years_text(met)}, due by {years_text(due)}"
  if receipt.is_late {
    [styled("LATE     ", bad), styled("{reason}: {years_text(met - due)} yr over.")]
  } else {
    [styled("ON TIME  ", good), styled("{reason}: {years_text(due - met)} yr to spare.")]
  }
}

fn freshness_row(receipt: Receipt) -> List<Run> {
  (age, limit) = (receipt.clocks.ship.elapsed(), receipt.job.shelf_life)
  reason = "Aged {years_text(age)} yr by your clock, limit {years_text(limit)}"
  if receipt.is_spoiled {
    [styled("SPOILED  ", bad), styled("{reason}: {years_text(age - limit)} yr over.")]
  } else {
    [styled("FRESH    ", good), styled("{reason}: {years_text(limit - age)} yr to spare.")]
  }
}

fn money_rows(receipt: Receipt, round: Round?) -> List<List<Run>> {
  fee_name = if receipt.was_towed and not receipt.job.pays_if_towed {
    "Fee (none if towed)"
  } else if receipt.is_spoiled {
    "Fee (none if spoiled)"
  } else if receipt.is_late {
    "Fee (half if late)"
  } else {
    "Fee"
  }

  var lines: List<List<Run>> = [
    money_row(fee_name, receipt.fee),
    money_row("Tip for freshness", receipt.tip),
    money_row("Fuel", -receipt.fuel_bill),
  ]
  if receipt.tow_bill > 0 { lines.push(money_row("Tow", -receipt.tow_bill)) }
  bonus = round?.bonus_earned() else 0
  if bonus > 0 { lines.push(money_row("Bonus", bonus)) }
  lines.push(total_row("Total", receipt.profit() + bonus))
  if round is some(done) and done.is_over() { lines.push(total_row("Round's total", done.total())) }
  lines
}

fn total_row(name: Str, amount: Int) -> List<Run> {
  money_row(name, amount, if amount > 0 { good } else { bad })
}

fn money_row(name: Str, amount: Int, style: Style = plain) -> List<Run> {
  [styled(name.pad_end(22) + "{amount} cr".pad_start(9), style)]
}
