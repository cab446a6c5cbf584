"""Fills a store with series, and piles up samples in it. It isn't a test itself."""
import json

from harness import at, call, fresh_store, post, run, send_batch

HOSTS = 1000
DAY = 24 * 3600
ORDINARY_LABELS = {f"label_{i}": "an-ordinary-value" for i in range(8)}


def cpu(host, second, value=1):
    return {"metric": "cpu", "time": at(second), "value": value, "labels": {"host": f"h{host}"}}


def invent_series(labels, per_batch, agent=0, send=send_batch):
    """Posts new series until some are refused, and returns how many were taken.

    Each batch ends with a sample of host 0's cpu, which has to exist already, and so has to be recorded.
    """
    for batch in range(1000):
        invented = [
            {"metric": f"m{agent}-{batch}-{i // HOSTS}", "time": at(0), "value": 1,
             "labels": {"host": f"h{i}", **labels}}
            for i in range(per_batch)
        ]
        refused = send(invented + [cpu(0, -1 - agent * 1000 - batch)])["refused"]
        assert all(it["index"] < per_batch and it["reason"] == "store_full" for it in refused), refused
        if refused:
            return (batch + 1) * per_batch - len(refused)
    raise AssertionError("the server never filled up")


def post_cpu(batch):
    """Every host reports once in each batch, which is 15 s after the one before."""
    post([cpu(host, 15 * batch, host % 100) for host in range(HOSTS)])


def check_first_day(last_batch):
    query = {"select": {"metric": "cpu", "aggregate": "average"}, "start": at(0), "end": at(DAY), "step_seconds": 300}
    [group] = json.loads(call("POST", "/query", query))["groups"]
    assert [(point["value"], point["live"]) for point in group["points"]] == [
        (49.5, HOSTS) if second <= 15 * last_batch + 300 else (None, 0) for second in range(0, DAY + 1, 300)
    ]


def pile_up(batches, batches_per_query):
    """Posts the batches that follow batch 0, and asks about the first day now and then."""
    for batch in range(1, batches + 1):
        post_cpu(batch)
        if batch % batches_per_query == 0:
            check_first_day(batch)


def carry_on(last_batch):
    """A restarted server has to answer, and take a few more batches."""
    check_first_day(last_batch)
    for batch in range(last_batch + 1, last_batch + 6):
        post_cpu(batch)


def check_full_store(memory, least_series, batches, batches_per_query):
    """Fills a store with series, piles up samples in it, and restarts it."""
    def fill_and_pile_up():
        post_cpu(0)
        taken = invent_series(ORDINARY_LABELS, per_batch=1000)
        print(f"{taken} series were taken")
        assert taken >= least_series, "new series were refused too soon"
        pile_up(batches, batches_per_query)

    def after_restart():
        carry_on(batches)

    with fresh_store(STET_MEMORY=memory):
        run(fill_and_pile_up, after_restart)
