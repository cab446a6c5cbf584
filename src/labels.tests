fn parse(text: Str) -> Labels { json.decode<Labels>(text) }

expect key(parse(`{"host":"a","region":"eu"}`)) == key(parse(`{"region":"eu","host":"a"}`))

test "labels that look alike have different keys" {
  keys = [
    `{}`,
    `{"a":"x","b":"y"}`,
    `{"a":"y","b":"x"}`,
    `{"a":"x,b=y"}`,
    `{"a":"x\"],[\"b\",\"y"}`,
    `{"a":"X","b":"y"}`,
    `{"a":"x"}`,
  ].map(text => key(parse(text)))

  expect Set.of(keys).size == keys.size
}

test "unusable labels are refused" {
  text =
    each(`{"a":""}`, `{"":"x"}`, `{"1a":"x"}`, `{"a b":"x"}`, `{"a":"\n"}`, `{"a":"x","a":"y"}`)
  expect parse(text) fails json.Error { .. }
}

expect from_pairs(["host:a", "url:http://x"]) == parse(`{"host":"a","url":"http://x"}`)
expect from_pairs(["host"]) is none and from_pairs(["host:a", "host:b"]) is none

// Only ASCII's control characters are refused. Stored series may have the others, and have to load.
expect parse(`{"a":"\u0085"}`).size == 1
