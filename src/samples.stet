// The route that agents post samples to.
import error
import json { Json, RawJson }
import semaphore
import tasks
import server/http { Request, Response }
import server/rules
import server/verbs { Verbs }
import ./access { Writer }
import ./batches { Batch, Entry, Sample }
import ./recording { Receipt, record_batch }
import ./room { Quota }
import ./state { database }

pub fn add_routes(edit router: http.Router<Text>) {
  router.with(http.Options { max_body: 4 << 20, cpu: 1s }, group => {
    group.write("POST /samples", post)
  })
}

// Batches that add series take turns, or many could be given the same room.
pub locked port Growth = semaphore.Semaphore

fn post(
  writer: Writer,
  request: Request,
  whole: http.Later<Batch<Sample>>,
  in_parts: http.Later<Batch<RawJson>>,
) -> Response {
  entries = batches.entries(whole, in_parts)
  var quota = room.current_quota()
  if needs_turn(writer, entries, quota) {
    // The batches ahead may have taken the room. This one then gives up its turn before it's saved,
    // or those behind it would wait for a sync each, and could run out of time.
    saved: Response? = semaphore.with_permit(Growth, () => {
      quota = room.current_quota()
      if needs_turn(writer, entries, quota) {
        some(save(writer, request, entries, quota))
      } else {
        none
      }
    }) catch tasks.CancelReason(_) {
      fail error.unavailable("a batch with new series didn't get its turn")
    }

    if saved is some(response) { return response }
  }

  save(writer, request, entries, quota)
}

fn needs_turn(writer: Writer, entries: [Entry], quota: Quota) -> Bool {
  writer.finds(state => recording.adds_series(state, entries, quota))
}

fn save(writer: Writer, request: Request, entries: [Entry], quota: Quota) -> Response {
  // A batch is safe to send twice as it is, and the store keeps only so many keys for a caller.
  database.write(request, rules.caller(writer.caller).ignore_idempotency_key(), (state, _) => {
    // The reply is made from the receipt for the batch that was sent.
    claim before record_batch(_, recorded, _) { identical(recorded, entries) }
    claim before http.json_of<Receipt>(_, sent) {
      last record_batch returned receipt and sent == receipt
    }

    http.json_of(200, record_batch(edit state, entries, quota))
  })
}
