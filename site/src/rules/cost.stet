// What a day costs.
import ./day { Day, Task }
import ./job { Prices, hour }
import ./ledger { Seconds }

pub type Dollars = Int

// The parts are already rounded, so the total is always their sum as they're shown.
pub data Cost { wages: Dollars, mortar: Dollars, lifting: Dollars }

pub fn Cost.new(today: Day, prices: Prices) -> Cost {
  paid = today.shifts.sum(shift => paid_time(shift, today.start()))
  Cost {
    wages: nearest(paid * prices.hour, hour),
    // Tenths of a kilo at a price in cents come to thousandths of a dollar.
    mortar: nearest(today.closing.mixed.units * prices.kilo.units, 1000),
    lifting: today.closing.flagged().size * prices.lifting,
  }
}

pub fn Cost.total(self) -> Dollars { @wages + @mortar + @lifting }

fn paid_time(shift: [Task], start: Seconds) -> Seconds {
  last = shift.last() else return 0
  last.to - start - shift.filter(it => it.activity is :stopped(:lunch)).sum(it => it.length())
}

// Halves go up.
fn nearest(amount: Int, in_a_dollar: Int) -> Dollars {
  (amount + in_a_dollar / 2).floor_div(in_a_dollar)
}
