// Settles prepaid sequencing orders that delivered too little usable data. This is all that other
// projects can import.
pub module

import time
import ./src/booking
import ./src/history
import ./src/invoice
import ./src/liability
import ./src/records
import ./src/remedy
import ./src/report
import ./src/results
import ./src/settlement
import ./src/top_up

// What goes in.
pub type Records = records.Records
pub type Contract = records.Contract
pub type Recipe = records.Recipe
pub type Order = records.Order
pub type Sample = records.Sample
pub type IncomingCheck = records.IncomingCheck
pub type Run = records.Run
pub type Outcome = records.Outcome
pub type RunResult = results.RunResult

// The types of their fields.
pub type Name = records.Name
pub type Tag = records.Tag
pub type Reads = records.Reads
pub type PositiveReads = records.PositiveReads
pub type Percent = records.Percent
pub type Amount = records.Amount
pub type Price = records.Price
pub type Reading = records.Reading
pub type Measure = records.Measure

// What comes out.
pub type Problem = records.Problem
pub type Settlement = settlement.Settlement
pub type SettledOrder = settlement.SettledOrder
pub type Decision = settlement.Decision
pub type History = history.History
pub type Status = remedy.Status
pub type Shortfall = remedy.Shortfall
pub type Ground = liability.Ground
pub type Party = liability.Party
pub type Remedy = remedy.Remedy
pub type Charge = remedy.Charge
pub type Refund = remedy.Refund
pub type NoRepeat = remedy.NoRepeat
pub type Obstacle = remedy.Obstacle
pub type Invoice = invoice.Invoice
pub type Line = invoice.Line
pub type Balance = invoice.Balance
pub type TopUpRun = top_up.TopUpRun
pub type Load = top_up.Load
pub type Booking = booking.Booking
pub type BadDate = booking.BadDate
pub type BadResult = results.BadResult

// Fails if the records contradict themselves, or their sums are too large.
pub fn settle(records: Records) -> Settlement fails Problem {
  claim same as settlement.settle

  settlement.settle(records)
}

// Settles the records, and returns them with the settlement entered and its top-up runs booked on
// this date. Fails as `settle` does, or if the date is too early.
pub fn book(records: Records, date: time.Date) -> Booking fails Problem | BadDate {
  booking.book(records, date)
}

// Returns the records with these pending runs finished. Fails if any result is bad, or if the
// records can't be settled, either as they are or with the results.
pub fn enter_results(records: Records, finished: [RunResult]) -> Records fails Problem | BadResult {
  results.enter_results(records, finished)
}

// Writes a settlement as plain text, for people.
pub fn render(settled: Settlement) -> Text { report.render(settled) }
