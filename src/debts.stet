// A stray may commit the trainee to critical steps that the reading doesn't hold them to. Those are
// its debt. What it calls for, and what pays that, is in jobs.stet for a step of the work, and in
// responses.stet for a step of a response.
import ./layout { without_site }
import ./need { Need }
import ./term { Step }

// A stray's call for the critical steps of one job or one response.
pub trait Owing {
  unpaid(self) -> read Need
  paid_late(self) -> List<Step>
}

// Each way has the calls for one thing that the stray at `at` could have meant. Any way will do.
pub data Debt<C: Owing + Equal + Copy> { at: Size, ways: List<List<C>> }

// The critical steps that were never done for the stray at `at`, and those that came too late.
pub data Shortfall { at: Size, missed: List<Step>, late: List<Step> }

pub fn Debt.is_paid(self) -> Bool {
  @ways.any(way => way.all(call => call.unpaid().is_nothing() and call.paid_late().is_empty()))
}

// What the debt comes to, by its kindest way, if nothing more is done for it.
pub fn Debt.shortfall(self) -> Shortfall {
  by_way = @ways.map(way => Shortfall {
    at: @at,
    missed: need.all_of(way.map(call => call.unpaid())).shortest().map(without_site),
    late: way.flat_map(call => call.paid_late()),
  })

  by_way.min_by(each => (each.missed.size, each.late.size)) else panic("a debt has a way")
}

// The earliest of equal debts stands for them all, so they don't pile up in a long attempt.
pub fn add_debt<C: Owing + Equal + Copy>(edit open: List<Debt<C>>, take debt: Debt<C>) {
  if not debt.is_paid() and not open.any(earlier => earlier.ways == debt.ways) { open.push(debt) }
}

// Drops the debts that have been paid, or have become equal to an earlier one.
pub fn drop_settled<C: Owing + Equal + Copy>(edit open: List<Debt<C>>) {
  for debt in take open.take() { add_debt(edit open, debt) }
}

pub fn each_call<C: Owing + Equal + Copy>(edit open: List<Debt<C>>, change: fn(edit C)) {
  for edit debt in open {
    for edit way in debt.ways {
      for edit call in way { change(edit call) }
    }
  }
}
