// Checks a supplier's claim after a manufacturer cuts its orders. This is all that other projects
// see of the library.

pub module

import ./src/assessment
import ./src/cancellation
import ./src/liability as engine
import ./src/problem
import ./src/quantities

pub type Cancellation = cancellation.Cancellation
pub type Part = cancellation.Part
pub type Component = cancellation.Component
pub type Forecast = cancellation.Forecast
pub type Demand = cancellation.Demand
pub type Order = cancellation.Order
pub type Lot = cancellation.Lot
pub type Count = cancellation.Count
pub type Removal = cancellation.Removal
pub type Days = cancellation.Days
pub type Price = cancellation.Price
pub type Quantity = quantities.Quantity
pub type Positive = quantities.Positive

pub type Assessment = assessment.Assessment
pub type Line = assessment.Line
pub type Rejected = assessment.Rejected
pub type Money = assessment.Money

pub type Problem = problem.Problem

// Returns the justified payment, and a line for each part that's claimed or credited.
pub fn assess(given: Cancellation) -> Assessment fails Problem {
  // So all that's proved of the engine holds for other projects, of the whole case that they gave.
  claim same as engine.assess
  claim terminates

  engine.assess(given)
}
