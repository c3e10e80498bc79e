import ./helpers { run_of, summary }

// What the first warning of one script has become in another.
fn becomes(before: Str, after: Str) -> Text? {
  earlier = run_of(before)
  successor(earlier, earlier.warnings()[0], run_of(after)).map(summary)
}

test "a near miss that slides along two routes is the same warning" {
  head_on = """
    Ada starts A5 blue 1 at 0
    Ada goes {"R".repeat(15)}
    Bo starts P6 blue 1
    Bo goes {"L".repeat(15)}
    """
  expect becomes(head_on, head_on.replace("at 0", "at 10")) == "touch Ada Bo 12-13 C5"
}

test "one where the routes meet again, after they have parted, is another" {
  crossing_twice = """
    Ada starts A5 blue 1 at 2
    Ada goes {"R".repeat(15)}
    Bo starts C1 blue 1
    Bo goes DDDDDDDDRRRRRRRRRRUUUUUUUU
    """
  later = crossing_twice.replace("at 2", "at 10")
  expect run_of(later).near_misses.size == 1 and becomes(crossing_twice, later) is none
}
