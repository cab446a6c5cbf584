// The route that lists a metric's series, and marks those that are stale.
import error
import json { Json }
import server/http { Request }
import server/verbs { Verbs }
import ./access { Reader }
import ./labels { Labels, Name }
import ./paging { Page, PageSize }
import ./readings { Observation }

pub fn add_routes(edit router: http.Router<Text>) { router.read("GET /metrics/:name/series", list) }

// Each `label` is a name and a value, as in ?label=region:eu.
data Wanted is http.Query { label: List<Text> = [], cursor: Text = "", limit: PageSize = 100 }

type Status = live | stale | pending

data SeriesView { labels: Labels, status: Status, latest: Observation? }
SeriesView is Json { writes_null = true }

fn list(reader: Reader, request: Request, name: Name, wanted: Wanted) -> Page<SeriesView> {
  paging.refuse_unknown(request, wanted)
  selector = error.check_field(
    "label",
    labels.from_pairs(wanted.label),
    "must be name:value, once for each name",
  )
  now = Clock.now()
  reader.read(request, state => {
    metric = error.found(state.metrics.get(name))
    page = state.series.all().under(name).page(wanted.cursor, wanted.limit, (_, series) => {
      if not labels.matches(series.labels, selector) { return none }
      latest = readings.latest(state, series.id, now)
      status: Status = match readings.reading(latest, now, metric.stale_after_seconds) {
        :live(_) => :live
        :stale => :stale
        :pending => :pending
      }

      some(SeriesView { labels: series.labels, status, latest })
    })

    Page { items: page.items, next: page.next }
  })
}
