# Reviews

## 2027-01-07, at 3ffdb7a

**No bug found.** All of this was tried on the built server.

- **Answers.** 6,000 random queries (63,433 points) agreed with a model written for this review. They
  mixed every `aggregate` and `within_step`, ratios, `if_no_data`, missing labels, late samples and
  ties to the microsecond.
- **Input.** Odd times, numbers and label text, repeated and misspelled fields, and paging through
  the longest labels.
- **Callers.** Each kind of token on the routes, tokens revoked in mid-request, repeated batches and
  idempotency keys, and 32 agents racing for a cap.
- **Stored data.** Six kills during writes lost none of 527,600 acknowledged samples. A second server
  on the same folder was refused, as was a cut table file. Existing series kept recording through
  eight rounds of filling half of the memory and restarting.
- **Size.** 100,000 series with 10,000,000 samples, 1,000 with 20,000,000, and 200,000 groups. The
  slowest query that ran alone took 12 s.

### For the owner to decide

These follow README.md or NOTES.md, or come from the server library, but could hurt a user.

1. **A host's first errors show as a rate of 0.** Host a serves 36,000 requests in an hour, and first
   posts `errors` in that hour, as 500. README.md's error rate gives 0, as for a healthy host, where
   the true rate is 0.0139. The last ticket's agents post in just this way. Should they post a 0
   first, or should a counter's first sample count as a rise?
2. **One stale `errors` series blanks a whole group's rate.** Hosts a and b keep posting `requests`,
   and b has no `errors`. With an `if_no_data` of 0 and no `by`, their rate is 0. If a posts `errors`
   once, the rate is null from when that's stale, though a has dropped out of both sides and b alone
   gives 0. By host, a's rate is null too. This follows from the first open question in NOTES.md.
3. **A token can send only 100,000 idempotency keys a day.** After that, each batch with a new key got
   429 `too_many`, even for existing series. 200 hosts that share a token and post every 15 s would
   get there in about two hours. README.md says that such a batch gets 200, and to send again only
   after a 5xx. Batches without the header still worked, and they don't need it.
4. **A journal that's cut short can lose samples with no error.** With 50 series acknowledged, I
   stopped the server and cut `state.1` in half, as a broken copy might. It started with 8, and logged
   only that it had removed an incomplete line. A larger store refused to start.
5. **A series never gives up its place.** After 1,000 mistaken series dated 2072, a real one got
   `cap_reached`. The only cure is a higher cap.
6. **A counter that dips looks like a restart.** 1,000,000, then 999,999, then 1,000,001 has an
   `increase` of 1,000,001.
7. **Large queries at the same time may be turned away.** Of 12 at once over 100,000 series, with
   agents posting, two got 503 or 504 after 30 s. The agents weren't held up. README.md doesn't tell
   readers to try again.
8. **Lists ignore a mistake in the address.** `?labels=host:w1`, for `?label=`, listed every series,
   and `?cursor=zz` gave the first page.

The gaps that the owner has already accepted, and a rise across a silence, behave as README.md says:

- A host with one of two disks stale showed 0.4 full, from 40 of 100.
- Region eu over us gave 1 in place of 0.25, since us's live w1 dropped out with eu's stale one.
- With a different `agent` label on each side, a stale host's total stayed in, giving 0.25 for 0.5.
- A write token used up `MAX_SERIES`, and could check a guess at a value.
- The sum of 1e100, 1 and -1e100 was 0.
- A counter that was silent for two hours had all of its rise in the second.
