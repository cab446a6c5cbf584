// A plain model of which samples a server keeps, and why it refuses the others.
import server/scenarios
import ./asking { ask, side, values }

// With so few of each, a batch often repeats a sample, contradicts one or meets a limit.
pub type Few = Int where 0 <= it <= 2
pub type Gauge = cpu | load
pub data Report { gauge: Gauge, host: Few, minute: Few, value: Few }

pub const model_quota = 4

pub data Ledger { kept: List<Report> = [], caps: Map<Gauge, Int> = Map() }

// Keeps the report, or returns the reason that README.md gives for refusing it.
pub fn Ledger.enter(edit self, report: Report) -> Text? {
  series = Set.of(@kept.map(it => (it.gauge, it.host)))
  if not series.has((report.gauge, report.host)) {
    cap = @caps.get(report.gauge) else 1000
    if series.count(((gauge, _)) => gauge == report.gauge) >= cap { return "cap_reached" }
    if series.size >= model_quota { return "store_full" }
  }

  if @kept.has(report) { return none }
  if @kept.any(it => Report { ..it, value: report.value } == report) { return "conflict" }
  @kept.push(report)
  none
}

pub fn Report.clock(self) -> Text { "08:0{@minute}:00" }

pub fn Report.value_on_server(self) -> Text {
  values(ask(side(@gauge.name, "host={@host}"), @clock()))
}
