// The routes that show each metric, and let the administrator change its settings.
import error
import json { Json }
import server/http { Request, Response }
import server/verbs { Verbs }
import ./access { Admin, Reader }
import ./labels { Name }
import ./paging { Page }
import ./state { database, Cap, Metric, StaleAfter, State }

pub fn add_routes(edit router: http.Router<Text>) {
  router.read("GET /metrics", list)
  router.read("GET /metrics/:name", show)
  router.write("PATCH /metrics/:name", configure)
}

data MetricView is Json {
  name: Text,
  series: Int,
  max_series: Cap,
  stale_after_seconds: StaleAfter,
}

fn view(state: State, name: Str, metric: Metric) -> MetricView {
  MetricView {
    name,
    series: state.series.count_under(name),
    max_series: metric.max_series,
    stale_after_seconds: metric.stale_after_seconds,
  }
}

fn list(reader: Reader, request: Request, wanted: paging.Wanted) -> Page<MetricView> {
  paging.refuse_unknown(request, wanted)
  reader.read(request, state => {
    page = state.metrics.all()
      .page(wanted.cursor, wanted.limit, (name, metric) => some(view(state, name, metric)))
    Page { items: page.items, next: page.next }
  })
}

fn show(reader: Reader, request: Request, name: Name) -> MetricView {
  reader.read(request, state => view(state, name, error.found(state.metrics.get(name))))
}

// The metric needn't exist yet, so that it can be capped before its first sample.
fn configure(admin: Admin, request: Request, name: Name, patch: http.Patch<Metric>) -> Response {
  database.write(request, admin, (state, _) => {
    // allow(mass-assignment): a Metric holds only what the administrator sets.
    metric = patch.applied_to(state.metric(name))
    state.metrics.put(name, metric)
    http.json_of(200, view(state, name, metric))
  })
}
