// Batches that add series take turns, or many could be given the same room.
import error
import semaphore
import tasks
import server/http { Response }
import ./room { Quota }

pub locked port Growth = semaphore.Semaphore

// How a turn ends. One is given up if the batch no longer adds a series under this quota.
type Turn = saved(Response) | given_up(Quota)

// Calls `save` once, with a quota that `adds_series` was just asked about. The batch holds the turn
// while it's saved only if the answer was yes.
pub fn save_batch<E>(
  adds_series: fn(Quota) -> Bool,
  save: fn(Quota) -> Response fails E,
) -> Response {
  on_arrival = room.current_quota()
  if not adds_series(on_arrival) { return save(on_arrival) }

  // The batches ahead may have taken the room. This one then gives up its turn before it's saved,
  // or those behind it would wait for a sync each, and could run out of time.
  turn: Turn = semaphore.with_permit(Growth, () => {
    quota = room.current_quota()
    if adds_series(quota) { :saved(save(quota)) } else { :given_up(quota) }
  }) catch tasks.CancelReason(_) {
    fail error.unavailable("a batch with new series didn't get its turn")
  }

  match take turn {
    :saved(response) => response
    :given_up(quota) => save(quota)
  }
}
