// The stored data, and the rules that every change to it has to pass.
import error
import json { Json }
import server/saved_state { Tx }
import server/store
import ./access { admin_role }
import ./labels { Labels, Name }
import ./room

pub type TokenName = Text where 1 <= it.size <= 100

// What a token is for. `role` is the server library's number for it, and isn't a rank.
pub table Scope | role: Int {
  read          | 1
  write         | 2
}

pub Scope is Json

// Only a token's hash is stored, so the data folder holds nothing to sign in with.
pub data Token { name: TokenName, scope: Scope, hash: Text }

pub data TokenIndexes { pub hash: store.Index<Text> }

TokenIndexes is store.Indexes<Text, Token> {
  fn add_keys(edit self, _id: Text, token: Token) { @hash.add_unique(token.hash) }
}

pub type Cap = Int where 0 <= it <= 100_000

// The number of seconds that a series may be silent before it's stale, up to a year.
pub type StaleAfter = Int where 1 <= it <= 366 * 86_400

// The administrator's settings for a metric.
pub data Metric is Json { max_series: Cap = 1000, stale_after_seconds: StaleAfter = 300 }

// The range keeps every sum finite.
pub type Value = F64 where -1e100 <= it <= 1e100, "must be from -1e100 to 1e100"

// Samples are stored under this number, so that each doesn't repeat its labels.
pub type SeriesId = Int

// The labels are Frozen so that a query over many series doesn't copy them.
pub data Series { id: SeriesId, labels: Frozen<Labels> }

// A metric's name, and `labels.key` of the series' labels.
pub type SeriesKey = (Text, Text)

pub data SeriesIndexes {
  pub id: store.Index<SeriesId>,
  pub memory: store.Index<Int>,  // Every series has the key 0, so that there's one total.
}

SeriesIndexes is store.Indexes<SeriesKey, Series> {
  fn add_keys(edit self, key: SeriesKey, series: Series) {
    @id.add_unique(series.id)
    @memory.add_amount(0, room.memory_of(key, series))
  }
}

pub type State {
  pub tokens: store.Table<Text, Token, store.InMemory, TokenIndexes> = store.Table(),  // by id
  pub metrics: store.Table<Text, Metric> = store.Table(),                              // by name
  pub series: store.Table<SeriesKey, Series, store.InMemory, SeriesIndexes> = store.Table(),
  pub samples: store.Table<(SeriesId, Moment), Value, store.OnDisk> = store.Table(),
}

pub State is store.Tables

// Returns the metric's settings, or those that it would start with.
pub fn State.metric(self, name: Str) -> Metric { @metrics.get(name) else Metric {} }

// About how many bytes all of the series take.
pub fn State.series_memory(self) -> Size { @series.sum_by(it => it.memory, 0) }

// Each series has a number of its own, and the number that the next one will get has no samples. So
// no series ever shows another's samples, or is refused because of them.
pub spec fn State.is_valid(self) -> Bool {
  next_id = @series.count_in(:all)
  is_numbered = every key: SeriesKey {
    if @series.row(key) is some(series) { series.id < next_id }
  }

  is_distinct = every a: SeriesKey {
    every b: SeriesKey {
      if @series.row(a) is some(first)
          and @series.row(b) is some(second)
          and first.id == second.id {
        a == b
      }
    }
  }

  is_numbered and is_distinct and every key: (SeriesId, Moment) {
    if @samples.row(key) is not none { key.0 < next_id }
  }
}

pub proof fn new_state_is_valid() { claim State {}.is_valid() }

pub const database = saved_state.Database<State>.new()

pub State is saved_state.Stored {
  fn rules(before: State, after: State, edit tx: Tx) {
    State { tokens, metrics, series, samples } = after

    // This looks only at new series, since a cap may be lowered below the number that exist.
    within_cap = series.all_changes(before.series, (key, _, _) => {
      metrics.get(key.0) is some(metric) and series.count_under(key.0) <= metric.max_series
    })

    kept_cap = tx.keeps_rule("no series is created beyond its metric's cap", within_cap)
    proved require kept_cap

    series_stay = series.all_old_rows(before.series, _ => false)
    kept_series = tx.keeps_rule("a series is never changed or removed", series_stay)
    proved require kept_series

    samples_stay = samples.all_old_rows(before.samples, _ => false)
    kept_samples = tx.keeps_rule("a sample is never changed or removed", samples_stay)
    proved require kept_samples

    // Routes refuse the wrong callers themselves. These rules are for the day that one doesn't.
    is_admin = tx.role == admin_role
    tokens_allowed = is_admin or tokens.all_changes(before.tokens, (_, _, _) => false)
    tx.guard_rule("only the administrator issues or revokes a token", tokens_allowed)

    // A metric's first sample creates it, with the settings that it would have had anyway.
    settings_allowed = is_admin
      or metrics.all_changes(before.metrics, (name, _, changed) => changed == before.metric(name))
    tx.guard_rule("only the administrator changes a metric's settings", settings_allowed)

    recording_allowed = is_admin
      or tx.role == Scope.write.role
      or (series.all_changes(before.series, (_, _, _) => false)
        and samples.all_changes(before.samples, (_, _, _) => false))
    tx.guard_rule("only a write token or the administrator records", recording_allowed)

    if not tx.skips_proof {
      proved require if before.is_valid() { after.is_valid() }
    }
  }

  // Stops a write whose token was revoked after it signed in.
  fn check_caller(self, user: saved_state.AppUser, _now: Moment) {
    hash = user.key_hash else return
    if @tokens.find(it => it.hash, hash) is none { fail error.new(401, code: "token_revoked") }
  }
}
