// Worked examples of `--worst`.
import server/scenarios
import ./main { expect_report }

test "with --worst, a line's details take the place of its lost edges" with scenarios {
  trace = """
    100 mask 3
    110 edge 3
    120 edge 3
    125 edge 3
    130 unmask 3
    140 edge 3
    200 mask 3
    210 unmask 3
    300 mask 3
    310 edge 3
    390 edge 3

    """
  expected = """
    trace a.trace
      line 3: edges 6, delivered 2, pending 1, lost 3; services 0, ends masked
        spans 3, with losses 2; longest at least 90, from 300
        latch depth needed 3; longest wait at least 80, from 310
        masked 100 to 130 (30): edges 3, lost 2, first lost at 120, last at 125
        not listed: spans 1, lost 1
      total: edges 6, delivered 2, pending 1, lost 3

    """
  expect_report("--worst 1", trace, 1, expected)
}

test "a span goes on through a service and another mask" with scenarios {
  trace = """
    10 mask 2
    11 edge 2
    12 edge 2
    15 service 2
    16 mask 2
    20 edge 2
    21 edge 2
    22 edge 2
    30 service 2
    31 edge 2
    40 unmask 2
    45 unmask 2

    """
  expected = """
    trace a.trace
      line 2: edges 6, delivered 3, pending 0, lost 3; services 2, ends unmasked
        spans 1, with losses 1; longest 30, from 10
        latch depth needed 3; longest wait 10, from 20
        masked 10 to 40 (30): edges 6, lost 3, first lost at 12, last at 22
      total: edges 6, delivered 3, pending 0, lost 3

    """
  expect_report("--worst 5", trace, 1, expected)
}

test "the most losses come first, then the longer span, and then the earlier one" with scenarios {
  trace = """
    0 mask 1
    1 edge 1
    2 edge 1
    10 unmask 1
    20 mask 1
    21 edge 1
    22 edge 1
    30 unmask 1
    40 mask 1
    41 edge 1
    42 edge 1
    55 unmask 1
    60 mask 1
    61 edge 1
    62 edge 1
    63 edge 1
    64 unmask 1
    70 mask 1
    71 edge 1
    72 edge 1
    82 edge 9

    """
  expected = """
    trace a.trace
      line 1: edges 11, delivered 4, pending 1, lost 6; services 0, ends masked
        spans 5, with losses 5; longest 15, from 40
        latch depth needed 3; longest wait 14, from 41
        masked 60 to 64 (4): edges 3, lost 2, first lost at 62, last at 63
        masked 40 to 55 (15): edges 2, lost 1, first lost at 42, last at 42
        masked 70 to the end (at least 12): edges 2, lost 1, first lost at 72, last at 72
        masked 0 to 10 (10): edges 2, lost 1, first lost at 2, last at 2
        not listed: spans 1, lost 1
      line 9: edges 1, delivered 1, pending 0, lost 0; services 0, ends unmasked
      total: edges 12, delivered 5, pending 1, lost 6

    """
  expect_report("--worst 4", trace, 1, expected)
}

test "spans that begin at the same time are separate" with scenarios {
  trace = """
    5 mask 4
    5 edge 4
    5 edge 4
    5 unmask 4
    5 mask 4
    5 edge 4
    5 edge 4
    5 edge 4
    5 unmask 4
    5 mask 4
    5 edge 4
    5 edge 4

    """
  expected = """
    trace a.trace
      line 4: edges 7, delivered 2, pending 1, lost 4; services 0, ends masked
        spans 3, with losses 3; longest 0, from 5
        latch depth needed 3; longest wait 0, from 5
        masked 5 to 5 (0): edges 3, lost 2, first lost at 5, last at 5
        masked 5 to 5 (0): edges 2, lost 1, first lost at 5, last at 5
        masked 5 to the end (at least 0): edges 2, lost 1, first lost at 5, last at 5
      total: edges 7, delivered 2, pending 1, lost 4

    """
  expect_report("--worst 9", trace, 1, expected)
}

test "a line has only the rows of details that apply to it" with scenarios {
  trace = """
    1 edge 0
    2 unmask 0
    3 mask 10
    4 mask 7
    6 edge 7
    9 unmask 7
    12 mask 7
    14 edge 7
    17 service 7
    17 unmask 7
    20 service 0

    """
  expected = """
    trace a.trace
      line 0: edges 1, delivered 1, pending 0, lost 0; services 1, ends unmasked
      line 7: edges 2, delivered 2, pending 0, lost 0; services 1, ends unmasked
        spans 2, with losses 0; longest 5, from 4
        latch depth needed 1; longest wait 3, from 6
      line 10: edges 0, delivered 0, pending 0, lost 0; services 0, ends masked
        spans 1, with losses 0; longest at least 17, from 3
      total: edges 3, delivered 3, pending 0, lost 0

    """
  expect_report("--worst 3", trace, 0, expected)
}

test "--worst 0 lists no span, and a length can take all 64 bits" with scenarios {
  trace = """
    0 mask 6
    0 mask 8
    0 edge 6
    1 edge 8
    2 edge 8
    3 unmask 8
    18446744073709551615 edge 6

    """
  expected = """
    trace a.trace
      line 6: edges 2, delivered 0, pending 1, lost 1; services 0, ends masked
        spans 1, with losses 1; longest at least 18446744073709551615, from 0
        latch depth needed 2; longest wait at least 18446744073709551615, from 0
        not listed: spans 1, lost 1
      line 8: edges 2, delivered 1, pending 0, lost 1; services 0, ends unmasked
        spans 1, with losses 1; longest 3, from 0
        latch depth needed 2; longest wait 2, from 1
        not listed: spans 1, lost 1
      total: edges 4, delivered 1, pending 1, lost 2

    """
  expect_report("--worst 0", trace, 1, expected)
}
