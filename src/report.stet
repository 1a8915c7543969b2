// Compares a plan with starting each job immediately.

import ./booking { Booking }
import ./draft { total_cost }
import ./job { Cost, Price, add_costs, cost_overflow }

// Slots that have begun count at the price that they had then, and later ones at the forecast's.
pub data Report {
  // What the planned slots cost, with the penalties for interruptions.
  planned_cost: Cost,
  // What it would cost if each job had run without a break from when it was accepted.
  immediate_cost: Cost,
  // The difference. It can be negative, since starting immediately takes no account of capacity.
  saving: Cost,
}

pub fn of(bookings: [Booking], prices: [Price]) -> Report {
  proved require every booking in bookings {
    booking.is_complete() and booking.end() <= prices.size
  }

  claim is_right(result, bookings, prices)

  planned_cost = add_costs(bookings.map(booking => booking.cost(prices)))
  immediate_cost = add_costs(bookings.map(booking => booking.immediate_cost(prices)))
  saving = immediate_cost.checked_sub(planned_cost) else cost_overflow()
  Report { planned_cost, immediate_cost, saving }
}

pub spec fn is_right(report: Report, bookings: [Booking], prices: [Price]) -> Bool {
  report.planned_cost == total_cost(bookings, prices)
    and report.immediate_cost == bookings.sum(booking => booking.exact_immediate_cost(prices))
    and report.saving == report.immediate_cost - report.planned_cost
}
