// What a day costs.
import ./day { Day, Task }
import ./job { Prices, hour }
import ./ledger { Seconds }

pub type Dollars = Int

// The parts are already rounded, so the total is always their sum as they're shown.
pub data Cost { wages: Dollars, mortar: Dollars, lifting: Dollars }

pub fn Cost.new(today: Day, prices: Prices) -> Cost {
  // Each part is the exact figure to the nearest dollar, with halves going up.
  spec seconds = today.shifts.sum(shift => time_on_the_payroll(shift, Int(today.job.start) * 60))
  spec books = today.closing
  claim -1800 < 3600 * result.wages - seconds * prices.hour <= 1800
  claim -500 < 1000 * result.mortar - books.mixed.units * prices.kilo.units <= 500
  claim result.lifting == books.laid.count(it => it.is_flagged) * prices.lifting

  // Nothing is charged for what's free, or for lifting a sound floor.
  claim if prices.hour == 0 { result.wages == 0 }
  claim if prices.kilo == 0.00 { result.mortar == 0 }
  claim if books.laid.all(it => not it.is_flagged) { result.lifting == 0 }

  paid = today.shifts.sum(shift => paid_time(shift, today.start()))
  Cost {
    wages: nearest(paid * prices.hour, hour),
    // Tenths of a kilo at a price in cents come to thousandths of a dollar.
    mortar: nearest(today.closing.mixed.units * prices.kilo.units, 1000),
    lifting: today.closing.flagged().size * prices.lifting,
  }
}

pub fn Cost.total(self) -> Dollars { @wages + @mortar + @lifting }

fn paid_time(shift: [Task], start: Seconds) -> Seconds {
  last = shift.last() else return 0
  last.to - start - shift.filter(it => it.activity is :stopped(:lunch)).sum(it => it.length())
}

spec fn time_on_the_payroll(shift: [Task], start: Int) -> Int {
  lunches = shift.filter(task => task.activity == :stopped(:lunch))
  (shift.last()?.to else start) - start - lunches.sum(task => task.to - task.from)
}

// Halves go up.
fn nearest(amount: Int, in_a_dollar: Int) -> Dollars {
  (amount + in_a_dollar / 2).floor_div(in_a_dollar)
}
