// Which stops each tiler has, when they fall due, and which of them is taken next.
import ./day { Stop }
import ./job { Job, minute }
import ./ledger { Seconds }

pub fn of_tiler(job: Job, tiler: Int) -> List<Stop> {
  // Everyone has the breaks. The first tiler takes the call, and the last unloads the delivery.
  claim result.has(:coffee) == (job.coffee_minutes > 0)
  claim result.has(:lunch) == (job.lunch_minutes > 0)
  claim result.has(:phone_call) == (job.phone_minutes > 0 and tiler == 0)
  claim result.has(:delivery) == (job.delivery_minutes > 0 and tiler + 1 == job.crew.size)

  Stop.all.filter(stop => length(job, stop) > 0).filter(stop => match stop {
    :phone_call => tiler == 0
    :delivery => tiler == job.crew.size - 1
    :coffee | :lunch => true
  })
}

pub fn length(job: Job, stop: Stop) -> Seconds {
  match stop {
    :phone_call => job.phone_minutes * minute
    :coffee => job.coffee_minutes * minute
    :delivery => job.delivery_minutes * minute
    :lunch => job.lunch_minutes * minute
  }
}

// A stop falls due at the same time however the day is replayed.
fn due_time(job: Job, stop: Stop) -> Seconds {
  match stop {
    :phone_call => job.phone_due.seconds()
    :coffee => job.coffee_due.seconds()
    :delivery => job.delivery_due.seconds()
    :lunch => job.lunch_due.seconds()
  }
}

// The earliest due of the stops that can be taken now. A break waits until the patch is covered,
// but a call or a delivery doesn't.
pub fn next(job: Job, to_come: [Stop], has_open_patch: Bool, now: Seconds) -> Stop? {
  ready =
    to_come.filter(stop => due_time(job, stop) <= now and not (has_open_patch and stop.is_break))
  ready.min_by(stop => (due_time(job, stop), Int(stop)))
}
