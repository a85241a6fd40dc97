// Worked examples of `--from`.
import server/scenarios
import ./main { expect_report, masked_across_100, start_up }

// ## The losses and the counts

test "--from leaves out the losses before T, and prints times as the trace gives them"
    with scenarios {
  trace = start_up + """
    300 mask 3
    310 edge 3
    320 edge 3
    330 unmask 3

    """
  expected = """
    trace a.trace
      from 200
      lost edge on line 3 at 320: masked since 300, latch full since 310
      line 3: edges 2, delivered 1, pending 0, lost 1; services 0, ends unmasked
      total: edges 2, delivered 1, pending 0, lost 1

    """
  expect_report("--from 200", trace, 1, expected)
}

test "the events at T count, and a line with only earlier ones has no row" with scenarios {
  trace = start_up + """
    99 edge 7
    100 edge 3
    100 service 3
    140 mask 5
    150 edge 5

    """
  expected = """
    trace a.trace
      from 100
      line 3: edges 1, delivered 1, pending 0, lost 0; services 1, ends unmasked
      line 5: edges 1, delivered 0, pending 1, lost 0; services 0, ends masked
      total: edges 2, delivered 1, pending 1, lost 0

    """
  expect_report("--from 100", trace, 0, expected)
}

test "a T after the last event gives a total of zeros" with scenarios {
  trace = start_up + """
    18446744073709551614 edge 3

    """
  expected = """
    trace a.trace
      from 18446744073709551615
      total: edges 0, delivered 0, pending 0, lost 0

    """
  expect_report("--from 18446744073709551615", trace, 0, expected)
}

test "a latch that was filled before T still loses an edge after it" with scenarios {
  expected = """
    trace a.trace
      from 100
      lost edge on line 3 at 150: masked since 0, latch full since 10
      line 3: edges 1, delivered 0, pending 0, lost 1; services 0, ends unmasked
      total: edges 1, delivered 0, pending 0, lost 1

    """
  expect_report("--from 100", masked_across_100, 1, expected)
}

// ## Spans and waits

test "with --from, the details cover the same stretch as the counts" with scenarios {
  trace = start_up + """
    96 mask 4
    97 unmask 4
    100 mask 3
    102 edge 3
    104 edge 3
    110 unmask 3
    120 edge 4
    200 mask 3
    205 edge 3
    206 edge 3
    220 unmask 3

    """
  expected = """
    trace a.trace
      from 100
      line 3: edges 4, delivered 2, pending 0, lost 2; services 0, ends unmasked
        spans 2, with losses 2; longest 20, from 200
        latch depth needed 2; longest wait 15, from 205
        masked 200 to 220 (20): edges 2, lost 1, first lost at 206, last at 206
        not listed: spans 1, lost 1
      line 4: edges 1, delivered 1, pending 0, lost 0; services 0, ends unmasked
      total: edges 5, delivered 3, pending 0, lost 2

    """
  expect_report("--worst 1 --from 100", trace, 1, expected)
}

test "a span that's under way at T keeps its start, and none of its earlier losses" with scenarios {
  expected = """
    trace a.trace
      from 100
      line 3: edges 1, delivered 0, pending 0, lost 1; services 0, ends unmasked
        spans 1, with losses 1; longest 160, from 0
        latch depth needed 4; longest wait 150, from 10
        masked 0 to 160 (160): edges 1, lost 1, first lost at 150, last at 150
      total: edges 1, delivered 0, pending 0, lost 1

    """
  expect_report("--from 100 --worst 1", masked_across_100, 1, expected)
}

test "a wait that ends at T is in the details, and --from may stand between two --worst"
    with scenarios {
  trace = """
    0 mask 3
    5 mask 4
    10 edge 3
    20 edge 4
    100 unmask 3
    130 mask 3
    131 edge 3
    135 edge 3
    140 unmask 3

    """
  expected = """
    trace a.trace
      from 100
      line 3: edges 2, delivered 1, pending 0, lost 1; services 0, ends unmasked
        spans 2, with losses 1; longest 100, from 0
        latch depth needed 2; longest wait 90, from 10
        masked 130 to 140 (10): edges 2, lost 1, first lost at 135, last at 135
      total: edges 2, delivered 1, pending 0, lost 1

    """
  expect_report("--worst 0 --from 100 --worst 2", trace, 1, expected)
}

// ## The latch depth

test "edges before T alone need a latch of only 1" with scenarios {
  trace = """
    0 mask 3
    10 edge 3
    20 edge 3
    30 edge 3
    160 unmask 3
    170 edge 3

    """
  expected = """
    trace a.trace
      from 100
      line 3: edges 1, delivered 1, pending 0, lost 0; services 0, ends unmasked
        spans 1, with losses 0; longest 160, from 0
        latch depth needed 1; longest wait 150, from 10
      total: edges 1, delivered 1, pending 0, lost 0

    """
  expect_report("--from 100 --worst 1", trace, 0, expected)
}

test "the latch depth counts from the last time that the latch was cleared before T"
    with scenarios {
  trace = """
    0 mask 3
    10 edge 3
    20 edge 3
    30 edge 3
    40 service 3
    50 edge 3
    55 mask 3
    60 edge 3
    100 edge 3
    160 unmask 3

    """
  expected = """
    trace a.trace
      from 100
      line 3: edges 1, delivered 0, pending 0, lost 1; services 0, ends unmasked
        spans 1, with losses 1; longest 160, from 0
        latch depth needed 3; longest wait 110, from 50
        masked 0 to 160 (160): edges 1, lost 1, first lost at 100, last at 100
      total: edges 1, delivered 0, pending 0, lost 1

    """
  expect_report("--from 100 --worst 1", trace, 1, expected)
}

test "a service at T clears the earlier edges from the latch depth" with scenarios {
  trace = """
    0 mask 3
    10 edge 3
    20 edge 3
    30 edge 3
    100 service 3
    100 edge 3
    110 edge 3
    120 unmask 3

    """
  expected = """
    trace a.trace
      from 100
      line 3: edges 2, delivered 1, pending 0, lost 1; services 1, ends unmasked
        spans 1, with losses 1; longest 120, from 0
        latch depth needed 2; longest wait 90, from 10
        masked 0 to 120 (120): edges 2, lost 1, first lost at 110, last at 110
      total: edges 2, delivered 1, pending 0, lost 1

    """
  expect_report("--from 100 --worst 1", trace, 1, expected)
}

test "the span that needs the deepest latch needn't be the worst" with scenarios {
  trace = """
    0 mask 3
    10 edge 3
    20 edge 3
    30 edge 3
    110 edge 3
    120 unmask 3
    200 mask 3
    210 edge 3
    220 edge 3
    230 edge 3
    240 unmask 3

    """
  expected = """
    trace a.trace
      from 100
      line 3: edges 4, delivered 1, pending 0, lost 3; services 0, ends unmasked
        spans 2, with losses 2; longest 120, from 0
        latch depth needed 4; longest wait 110, from 10
        masked 200 to 240 (40): edges 3, lost 2, first lost at 220, last at 230
        not listed: spans 1, lost 1
      total: edges 4, delivered 1, pending 0, lost 3

    """
  expect_report("--from 100 --worst 1", trace, 1, expected)
}

test "each line's latch depth counts its own edges from before T" with scenarios {
  trace = """
    0 mask 3
    10 edge 3
    20 edge 3
    30 edge 3
    40 mask 5
    50 edge 5
    60 edge 5
    130 edge 3
    140 edge 3
    150 mask 5

    """
  expected = """
    trace a.trace
      from 100
      line 3: edges 2, delivered 0, pending 0, lost 2; services 0, ends masked
        spans 1, with losses 1; longest at least 150, from 0
        latch depth needed 5; longest wait at least 140, from 10
        not listed: spans 1, lost 2
      line 5: edges 0, delivered 0, pending 0, lost 0; services 0, ends masked
        spans 1, with losses 0; longest at least 110, from 40
        latch depth needed 1; longest wait at least 100, from 50
      total: edges 2, delivered 0, pending 0, lost 2

    """
  expect_report("--worst 0 --from 100", trace, 1, expected)
}
