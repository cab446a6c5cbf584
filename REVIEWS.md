# Reviews

## 2027-01-07, at 3ffdb7a

**No bug found.** All of this was tried on the built server.

- **Answers.** 6,000 random queries (63,433 points) agreed with a model written for this review. They
  mixed every `aggregate` and `within_step`, ratios, `if_no_data`, missing labels, late samples and
  ties to the microsecond.
- **Input.** Odd times, numbers and label text, repeated and misspelled fields, and paging through
  the longest labels.
- **Callers.** Each kind of token on the routes, tokens revoked in mid-request, repeated batches and
  idempotency keys, and 32 agents racing for a cap.
- **Stored data.** Six kills during writes lost none of 527,600 acknowledged samples. A second server
  on the same folder was refused, as was a cut table file. Existing series kept recording through
  eight rounds of filling half of the memory and restarting.
- **Size.** 100,000 series with 10,000,000 samples, 1,000 with 20,000,000, and 200,000 groups. The
  slowest query that ran alone took 12 s.

### For the owner to decide

These follow README.md or NOTES.md, or come from the server library, but could hurt a user.

1. **A host's first errors show as a rate of 0.** Host a serves 36,000 requests in an hour, and first
   posts `errors` in that hour, as 500. README.md's error rate gives 0, as for a healthy host, where
   the true rate is 0.0139. The last ticket's agents post in just this way. Should they post a 0
   first, or should a counter's first sample count as a rise?
2. **One stale `errors` series blanks a whole group's rate.** Hosts a and b keep posting `requests`,
   and b has no `errors`. With an `if_no_data` of 0 and no `by`, their rate is 0. If a posts `errors`
   once, the rate is null from when that's stale, though a has dropped out of both sides and b alone
   gives 0. By host, a's rate is null too. This follows from the first open question in NOTES.md.
3. **A token can send only 100,000 idempotency keys a day.** After that, each batch with a new key got
   429 `too_many`, even for existing series. 200 hosts that share a token and post every 15 s would
   get there in about two hours. README.md says that such a batch gets 200, and to send again only
   after a 5xx. Batches without the header still worked, and they don't need it.
4. **A journal that's cut short can lose samples with no error.** With 50 series acknowledged, I
   stopped the server and cut `state.1` in half, as a broken copy might. It started with 8, and logged
   only that it had removed an incomplete line. A larger store refused to start.
5. **A series never gives up its place.** After 1,000 mistaken series dated 2072, a real one got
   `cap_reached`. The only cure is a higher cap.
6. **A counter that dips looks like a restart.** 1,000,000, then 999,999, then 1,000,001 has an
   `increase` of 1,000,001.
7. **Large queries at the same time may be turned away.** Of 12 at once over 100,000 series, with
   agents posting, two got 503 or 504 after 30 s. The agents weren't held up. README.md doesn't tell
   readers to try again.
8. **Lists ignore a mistake in the address.** `?labels=host:w1`, for `?label=`, listed every series,
   and `?cursor=zz` gave the first page.

The gaps that the owner has already accepted, and a rise across a silence, behave as README.md says:

- A host with one of two disks stale showed 0.4 full, from 40 of 100.
- Region eu over us gave 1 in place of 0.25, since us's live w1 dropped out with eu's stale one.
- With a different `agent` label on each side, a stale host's total stayed in, giving 0.25 for 0.5.
- A write token used up `MAX_SERIES`, and could check a guess at a value.
- The sum of 1e100, 1 and -1e100 was 0.
- A counter that was silent for two hours had all of its rise in the second.

## 2027-01-07, second review, at f178355

**One bug found.** All of this was tried on the built server, on 4 cores, where the first review
hadn't looked.

- **Long runs.** Up to 102,000,000 samples, with `STET_MEMORY` from 64M to 1G, with and without a
  store that's full of series. With ample memory, the slowest query took 19 s, while agents posted.
- **Stored data.** A folder saved by 3538d52 was read and added to correctly. A linked folder worked.
  One that was replaced or deleted while in use got 503 for writes. A missing journal or table file,
  or a flipped bit in the journal, stopped the start. Five SIGTERMs during writes lost nothing.
- **Input.** Years 0 and 9999 with offsets, times before 1970, leap seconds, 10,000 random floats read
  back across a restart, odd `PATCH` bodies, compressed, chunked and doubled bodies, and label filters
  with punctuation.
- **Callers.** A changed `ADMIN_TOKEN`, a repeated request for a token, two `PATCH`es at once, and 24
  agents sending nearly the largest batches at once.

### Bug: once the store is full of series, more samples stop its queries and cost existing series their batches

**Input.** Start on an empty folder, with `STET_MEMORY=256M`. One client sends one request at a time.

1. Post one sample of `cpu` for each of 1,000 hosts, whose only label is `host`.
2. Post batches of 1,000 new series until one gets `store_full`. Each batch has its own metric, and
   each series has `host` and `label_0` to `label_7`, all eight set to `an-ordinary-value`. The store
   took 56,000.
3. Keep posting `cpu` for the same 1,000 hosts, with each batch dated 15 s after the last. I sent 30
   batches a second for 17 minutes, which is five days of such samples.
4. Now and then, ask for the `average` of `cpu` over the first day, with a `step_seconds` of 300.
   That's 289,000 for series times steps, of the 500,000 allowed.

**The right answer** is 200 for every batch and every query. SPEC.md and rule 5 say that existing
series keep recording when new ones are refused, and README.md says so of a store that has used half
of its memory. The query is small and within every limit. NOTES.md excuses only many large batches at
once, while they last. Without step 2, the same run got 200 every time, through 29,000,000 samples,
and the query took under 2 s.

**What the program did.**

- **Queries stopped.** The query first got 500 `over_cpu` at 3,600,000 samples, and got it every time
  from 7,100,000 on, even after 30 s with no requests. After a restart at 28,800,000, with nothing else
  running, it got 503, and so did a query of a single step. The same folder answered both with
  `STET_MEMORY=512M`.
- **Batches for existing series were refused.** From 12,400,000 samples on, over 60 got 500, 503 or 507.
- **Larger batches fared worse.** With 5,000 hosts in each batch, and no pause after one that was
  saved, 74 of 82 got 507 `memory` in one 40 s stretch, at about 18,000,000 samples. I killed and
  restarted that server at about 26,000,000, and sent one batch a second. Every one got 500, for the
  four and a half minutes that I tried, though a batch of one sample got 200. After a second restart,
  six batches were saved.
- **More memory only puts it off.** With 5,000 samples in a batch, queries first failed at 36,000,000
  samples with 512M, and at 71,000,000 with 1G. Batches first failed at 24,000,000 and 96,000,000. In
  both, the query still failed after a restart, with nothing else running.

Posting 5,760,000 samples first, and filling the store afterward, didn't break the query.

### For the owner to decide

1. **One bad label costs every series in its batch.** A batch for 999 existing hosts, and one new host
   whose `region` was empty, got 400 and saved nothing. README.md says so, but rule 5 says that a
   series keeps recording "whatever else is in the batch". An agent that posts for many hosts loses
   them all until that one is mended. Should such a sample be listed in `refused` instead?
2. **A damaged file isn't noticed at the start.** With one bit flipped in a table file, the server
   started, and a query then got 500 `damaged`. README.md doesn't say how to make or restore a backup.
3. **A leap second is taken as the second after it.** With a sample at 2016-12-31T23:59:60Z, another
   value at 2017-01-01T00:00:00Z got `conflict`.
