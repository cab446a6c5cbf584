// The lists of tokens, metrics and series: their pages, filters and parameters.
import server/scenarios { Reply, anonymous, move_clock }
import ./helpers/clients { admin, client_with, issue, with_server }
import ./helpers/posting { live, post, sample }
import ./helpers/routes { Route }

with scenarios

test "tokens are listed in pages, without their secrets" {
  with_server(() => {
    issued = [issue("read"), issue("write")]
    first = admin().get("/tokens?limit=1")
    second = admin().get("/tokens?limit=1&cursor={first.text_at("next")}")
    expect second.json_at("next") == "null"
    for reply in issued {
      expect [first, second].count(page => page.text_at("items.0.id") == reply.text_at("id")) == 1
      expect not [first, second].any(page => page.contains(reply.text_at("token")))
    }
  })
}

test "a silent series is marked stale, until it reports again" {
  with_server(() => {
    reader = client_with("read")
    _ = post(admin(), [
      sample("cpu", "host=a region=eu", "08:59:00", 0.5),
      sample("cpu", "host=a region=eu", "09:30:00", 0.75),
      sample("cpu", "host=b region=us", "09:45:00", 1.0),
    ])

    path = "/metrics/cpu/series?label=region:eu"
    expect reader.get(path).int_at("items.size") == 1
    expect reader.get(path).text_at("items.0.status") == "live"
    expect reader.get("/metrics/cpu/series").text_at("items.1.status") == "pending"

    move_clock(5m)
    expect reader.get(path).text_at("items.0.status") == "stale"
    expect reader.get(path).json_at("items.0.latest.value") == "0.5"

    move_clock(26m)
    expect reader.get(path).text_at("items.0.status") == "live"
    expect reader.get(path).json_at("items.0.latest.value") == "0.75"

    expect client_with("write").get(path).status() == 403
    expect reader.get("/metrics/cpu/series?label=region").status() == 400
  })
}

test "a list has 100 items to a page, unless it's given a limit of 1 to 1,000" {
  with_server(() => {
    _ = post(admin(), List.filled_by(101, i => live("cpu", "host={i}", 1.0)))
    first = admin().get("/metrics/cpu/series")
    second = admin().get("/metrics/cpu/series?cursor={first.text_at("next")}")
    expect first.int_at("items.size") == 100 and second.int_at("items.size") == 1
    expect second.json_at("next") == "null"
    expect Set.of(labels_listed(first) + labels_listed(second)).size == 101

    for (limit, status) in [(0, 400), (1000, 200), (1001, 400)] {
      expect admin().get("/metrics/cpu/series?limit={limit}").status() == status
    }

    expect admin().get("/metrics/load/series").status() == 404
  })
}

fn labels_listed(page: Reply) -> List<Text> {
  List.filled_by(page.int_at("items.size"), i => page.json_at("items.{i}.labels"))
}

test "a list's filters all have to match, and may have a colon in their values" {
  with_server(() => {
    _ = post(admin(), [
      live("cpu", "host=a:80 region=eu", 1.0),
      live("cpu", "host=a:80 region=us", 1.0),
      live("cpu", "host=b region=eu", 1.0),
    ])

    (in_europe, in_us) = (`{"host":"a:80","region":"eu"}`, `{"host":"a:80","region":"us"}`)
    path = "/metrics/cpu/series?label=host:a:80"
    expect labels_listed(admin().get(path)) == [in_europe, in_us]
    expect labels_listed(admin().get("{path}&label=region:eu")) == [in_europe]
    expect admin().get("{path}&label=host:b").status() == 400
  })
}

test "a filtered list of series has each one on exactly one page" {
  with_server(() => {
    for metric in ["cp", "cpu", "cpu2"] {
      _ = post(admin(), List.filled_by(9, i => live(metric, "host={i} rack={i % 2}", 1.0)))
    }

    var hosts = List<Text>(), cursor = ""
    for size in [2, 2, 1] {
      page = admin().get("/metrics/cpu/series?label=rack:0&limit=2&cursor={cursor}")
      expect page.int_at("items.size") == size
      hosts += List.filled_by(size, i => page.text_at("items.{i}.labels.host"))
      cursor = page.json_at("next").replace("\"", "")
    }

    expect hosts == ["0", "2", "4", "6", "8"] and cursor == "null"
  })
}

fn post_three_hosts() {
  _ = post(admin(), List.filled_by(3, i => live("cpu", "host=w{i}", 1.0)))
}

test "a list's next cursor can be followed a series at a time, and a bad one gives the first page" {
  with_server(() => {
    post_three_hosts()
    var cursor = ""
    for host in ["w0", "w1", "w2"] {
      page = admin().get("/metrics/cpu/series?limit=1&cursor={cursor}")
      expect page.int_at("items.size") == 1 and page.text_at("items.0.labels.host") == host
      cursor = page.json_at("next").replace("\"", "")
    }

    expect cursor == "null"
    expect admin().get("/metrics/cpu/series?cursor=zz").text_at("items.0.labels.host") == "w0"
  })
}

test "a misspelt filter is refused, and doesn't list everything" {
  with_server(() => {
    post_three_hosts()
    expect admin().get("/metrics/cpu/series?label=host:w1&limit=5").int_at("items.size") == 1
    for (path, name) in [
      ("/metrics/cpu/series?labels=host:w1", "labels"),
      ("/metrics/cpu/series?host=w1", "host"),
      ("/metrics/cpu/series?label=host:w1&limt=5", "limt"),
      ("/metrics?label=host:w1", "label"),
      ("/tokens?limt=1", "limt"),
    ] {
      reply = admin().get(path)
      expect reply.status() == 400 and reply.text_at("message").contains(name)
      expect anonymous().get(path).status() == 401
      expect client_with("write").get(path).status() == 403
    }
  })
}

// README.md gives these. A new list is held to them too, since it has to be in the Route table.
fn Route.takes(self, parameter: Str) -> Bool {
  parameter is "limit" | "cursor" or (self is :list_series and parameter == "label")
}

type Slip = Text where it.size <= 12

test "a list answers only if it takes the parameter it's given" (before: Slip, after: Slip) {
  with_server(() => {
    post_three_hosts()
    for route in Route.all {
      path = (route.pattern.strip_prefix("GET ") else continue).replace(":name", "cpu")
      if not admin().get(path).contains(`"items":`) { continue }
      for (word, value) in [("limit", "1"), ("cursor", ""), ("label", "host:w1"), ("", "1")] {
        for name in ["{word}", "{before}{word}", "{word}{after}"] {
          reply = admin().get("{path}?{name.percent_encode()}={value}")
          if not route.takes(name) {
            expect reply.status() == 400 and reply.text_at("message").contains(name)
          } else if name == word {
            expect reply.status() == 200
          }
        }
      }
    }
  })
}
