// The route that agents post samples to.
import json { RawJson }
import server/http { Request, Response }
import server/rules
import server/verbs { Verbs }
import ./access { Writer }
import ./batches { Batch, Entry, Sample }
import ./recording { Receipt, record_batch }
import ./room { Quota }
import ./state { database }
import ./turns

pub fn add_routes(edit router: http.Router<Text>) {
  router.with(http.Options { max_body: 4 << 20, cpu: 1s }, group => {
    group.write("POST /samples", post)
  })
}

fn post(
  writer: Writer,
  request: Request,
  whole: http.Later<Batch<Sample>>,
  in_parts: http.Later<Batch<RawJson>>,
) -> Response {
  entries = batches.entries(whole, in_parts)
  turns.save_batch(
    adds_series: quota => writer.finds(state => recording.adds_series(state, entries, quota)),
    save: quota => save(writer, request, entries, quota),
  )
}

fn save(writer: Writer, request: Request, entries: [Entry], quota: Quota) -> Response {
  // A batch is safe to send twice as it is, and the store keeps only so many keys for a caller.
  database.write(request, rules.caller(writer.caller).ignore_idempotency_key(), (state, _) => {
    // The reply is made from the receipt for the batch that was sent.
    claim before record_batch(_, recorded, _) { identical(recorded, entries) }
    claim before http.json_of<Receipt>(_, sent) {
      last record_batch returned receipt and sent == receipt
    }

    http.json_of(200, record_batch(edit state, entries, quota))
  })
}
