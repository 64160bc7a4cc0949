// What a replay prints when a garden is tried again.
import server/scenarios
import ../main { expect_output }

test "a replay shows each try, and the score has one row for the day" with scenarios {
  expected = """
    Monday, 5×5, 6% moles
    You: safe, 3 flips                      Decoder: safe, 3 flips
    ┼─╎─────────────────┼                   ┼─╎─────────────────┼
    │ ▲   ·   ·   ·   · │                   │ ▲   ·   ·   ·   · │
    │                   │                   │                   │
    ╌╌▲   ·   ·   ·   ▲╌╌                   ╌╌▲   ·   ·   ·   ▲╌╌
    │                   │                   │                   │
    │ ·   ·   ·   ·   · │                   │ ·   ·   ·   ·   · │
    │                   │                   │                   │
    │ ▲╌╌╌▲   ·   ·   · │                   │ ▲╌╌╌▲   ·   ·   · │
    │                   │                   │                   │
    │ ▲   ·   ·   ·   · │                   │ ▲   ·   ·   ·   · │
    ┼─╎─────────────────┼                   ┼─╎─────────────────┼
    Perfect: no repair is shorter than yours.

    Monday, 5×5, 6% moles, try 2
    You: safe, 3 flips                      Decoder: safe, 3 flips
    ┼─╎─────────────────┼                   ┼─╎─────────────────┼
    │ ▲   ·   ·   ·   · │                   │ ▲   ·   ·   ·   · │
    │                   │                   │                   │
    ╌╌▲   ·   ·   ·   ▲╌╌                   ╌╌▲   ·   ·   ·   ▲╌╌
    │                   │                   │                   │
    │ ·   ·   ·   ·   · │                   │ ·   ·   ·   ·   · │
    │                   │                   │                   │
    │ ▲╌╌╌▲   ·   ·   · │                   │ ▲╌╌╌▲   ·   ·   · │
    │                   │                   │                   │
    │ ▲   ·   ·   ·   · │                   │ ▲   ·   ·   ·   · │
    ┼─╎─────────────────┼                   ┼─╎─────────────────┼
    Perfect: no repair is shorter than yours.

              You                               Decoder
    Monday      3  safe, 3 flips                  3  safe, 3 flips
    Total       3                                 3
    """
  expect_output("replay --seed 1 sknshnsletsknshnsle", expected)
}

test "t does nothing in a replay until the garden is handed in" with scenarios {
  expected = """
    Monday, 5×5, 6% moles
    You: safe, 3 flips                      Decoder: safe, 3 flips
    ┼─╎─────────────────┼                   ┼─╎─────────────────┼
    │ ▲   ·   ·   ·   · │                   │ ▲   ·   ·   ·   · │
    │                   │                   │                   │
    ╌╌▲   ·   ·   ·   ▲╌╌                   ╌╌▲   ·   ·   ·   ▲╌╌
    │                   │                   │                   │
    │ ·   ·   ·   ·   · │                   │ ·   ·   ·   ·   · │
    │                   │                   │                   │
    │ ▲╌╌╌▲   ·   ·   · │                   │ ▲╌╌╌▲   ·   ·   · │
    │                   │                   │                   │
    │ ▲   ·   ·   ·   · │                   │ ▲   ·   ·   ·   · │
    ┼─╎─────────────────┼                   ┼─╎─────────────────┼
    Perfect: no repair is shorter than yours.

              You                               Decoder
    Monday      3  safe, 3 flips                  3  safe, 3 flips
    Total       3                                 3
    """
  expect_output("replay --seed 1 tstktnshnslte", expected)
}

test "--shortest applies to every try" with scenarios {
  expected = """
    Monday, 5×5, 6% moles
    You: safe, 6 flips                      Shortest: safe, 6 flips
    ┼─╎─────────────────┼                   ┼─╎─────────────────┼
    ╌╌▲   ▲   ·   ·   ▲╌╌                   ══▲   ▲   ·   ·   ▲══
    │ ╎   ╎             │                   │ ║   ╎           ┃ │
    │ ▲   ▲   ·   ·   ▲ │                   ━━▲   ▲   ·   ·   ▲━━
    │                 ╎ │                   │                 ╎ │
    │ ·   ·   ▲╌╌╌▲   ▲ │                   │ ·   ·   ▲╌╌╌▲   ▲ │
    │                   │                   │                   │
    │ ·   ·   ·   ·   · │                   │ ·   ·   ·   ·   · │
    │                   │                   │                   │
    │ ▲   ·   ·   ·   · │                   │ ▲   ·   ·   ·   · │
    ┼─╎─────────────────┼                   ┼─╎─────────────────┼
    Perfect: no repair is shorter than yours.

    Monday, 5×5, 6% moles, try 2
    You: safe, 6 flips                      Shortest: safe, 6 flips
    ┼─║───────────────┃─┼                   ┼─╎─────────────────┼
    ══▲   ▲   ·   ·   ▲══                   ══▲   ▲   ·   ·   ▲══
    │ ╎   ╎             │                   │ ║   ╎           ┃ │
    │ ▲   ▲   ·   ·   ▲ │                   ━━▲   ▲   ·   ·   ▲━━
    │                 ╎ │                   │                 ╎ │
    │ ·   ·   ▲╌╌╌▲   ▲ │                   │ ·   ·   ▲╌╌╌▲   ▲ │
    │                   │                   │                   │
    │ ·   ·   ·   ·   · │                   │ ·   ·   ·   ·   · │
    │                   │                   │                   │
    ━━▲   ·   ·   ·   ┏━━                   │ ▲   ·   ·   ·   · │
    ┼─║───────────────┃─┼                   ┼─╎─────────────────┼
    Perfect: no repair is shorter than yours.

    Monday, 5×5, 6% moles, try 3
    You: safe, 6 flips                      Shortest: safe, 6 flips
    ┼─╎─────────────────┼                   ┼─╎─────────────────┼
    ╌╌▲   ▲   ·   ·   ▲╌╌                   ══▲   ▲   ·   ·   ▲══
    │ ╎   ╎             │                   │ ║   ╎           ┃ │
    │ ▲   ▲   ·   ·   ▲ │                   ━━▲   ▲   ·   ·   ▲━━
    │                 ╎ │                   │                 ╎ │
    │ ·   ·   ▲╌╌╌▲   ▲ │                   │ ·   ·   ▲╌╌╌▲   ▲ │
    │                   │                   │                   │
    │ ·   ·   ·   ·   · │                   │ ·   ·   ·   ·   · │
    │                   │                   │                   │
    │ ▲   ·   ·   ·   · │                   │ ▲   ·   ·   ·   · │
    ┼─╎─────────────────┼                   ┼─╎─────────────────┼
    Perfect: no repair is shorter than yours.

              You                               Decoder
    Monday      3  safe, 6 flips                  3  safe, 6 flips
    Total       3                                 3
    """
  expect_output(
    "replay --seed 16 --shortest sjlksjhhkslkhjjsjhhsletsjlksjhhksklhjjsjhhsletsjlksjhhkslkhjjsjhhsle",
    expected,
  )
}

test "a new try has nothing to undo, and the next day has no try number" with scenarios {
  expected = """
    Monday, 5×5, 6% moles
    You: safe, 5 flips                      Decoder: safe, 5 flips
    ┼───────────────────┼                   ┼───────────────────┼
    │ ·   ·   ·   ·   · │                   │ ·   ·   ·   ·   · │
    │                   │                   │                   │
    │ ▲   ·   ·   ▲   · │                   │ ▲   ·   ·   ▲   · │
    │ ╎           ╎     │                   │ ╎           ╎     │
    │ ▲━━━▲   ·   ▲   · │                   │ ▲━━━▲   ·   ▲   · │
    │ ┃   ║             │                   │ ┃   ║             │
    │ ▲═══╝   ·   ·   · │                   │ ▲═══╝   ·   ·   · │
    │                   │                   │                   │
    │ ▲╌╌╌▲   ·   ·   · │                   │ ▲╌╌╌▲   ·   ·   · │
    ┼───────────────────┼                   ┼───────────────────┼
    Perfect: no repair is shorter than yours.

    Monday, 5×5, 6% moles, try 2
    You: safe, 5 flips                      Decoder: safe, 5 flips
    ┼───────────────────┼                   ┼───────────────────┼
    │ ·   ·   ·   ·   · │                   │ ·   ·   ·   ·   · │
    │                   │                   │                   │
    │ ▲   ·   ·   ▲   · │                   │ ▲   ·   ·   ▲   · │
    │ ╎           ╎     │                   │ ╎           ╎     │
    │ ▲   ▲   ·   ▲   · │                   │ ▲━━━▲   ·   ▲   · │
    │     ╎             │                   │ ┃   ║             │
    │ ▲╌╌╌·   ·   ·   · │                   │ ▲═══╝   ·   ·   · │
    │                   │                   │                   │
    │ ▲╌╌╌▲   ·   ·   · │                   │ ▲╌╌╌▲   ·   ·   · │
    ┼───────────────────┼                   ┼───────────────────┼
    Perfect: no repair is shorter than yours.

    Tuesday, 5×5, 9% moles
    ┼───────────────────┼
    │ ·  [▲]  ·   ·   · │
    │                   │
    │ ·   ·   ·   ▲   · │
    │                   │
    │ ▲   ▲   ·   ·   ▲ │
    │                   │
    │ ·   ▲   ·   ·   · │
    │                   │
    │ ·   ·   ·   ▲   ▲ │
    ┼───────────────────┼

              You                               Decoder
    Monday      3  safe, 5 flips                  3  safe, 5 flips
    Total       3                                 3
    """
  expect_output("replay --seed 30 sjhhksjhhshjjslettuuesjhhksjhhsjhjslee", expected)
}

test "Sunday can be tried again, until the week is over" with scenarios {
  expected = """
    Monday, 4×4, 3% moles
    You: safe, 2 flips                      Decoder: safe, 2 flips
    ┼───────────────┼                       ┼───────────────┼
    │ ·   ·   ·   · │                       │ ·   ·   ·   · │
    │               │                       │               │
    │ ·   ·   ▲╌╌╌▲ │                       │ ·   ·   ▲╌╌╌▲ │
    │               │                       │               │
    │ ·   ▲   ·   · │                       │ ·   ▲   ·   · │
    │     ╎         │                       │     ╎         │
    │ ·   ▲   ·   · │                       │ ·   ▲   ·   · │
    ┼───────────────┼                       ┼───────────────┼
    Perfect: no repair is shorter than yours.

    Tuesday, 4×4, 3% moles
    You: safe, 2 flips                      Decoder: safe, 2 flips
    ┼───────────────┼                       ┼───────────────┼
    │ ·   ▲╌╌╌▲   · │                       │ ·   ▲╌╌╌▲   · │
    │               │                       │               │
    │ ·   ·   ·   · │                       │ ·   ·   ·   · │
    │               │                       │               │
    │ ·   ▲   ·   · │                       │ ·   ▲   ·   · │
    │     ╎         │                       │     ╎         │
    │ ·   ▲   ·   · │                       │ ·   ▲   ·   · │
    ┼───────────────┼                       ┼───────────────┼
    Perfect: no repair is shorter than yours.

    Tuesday, 4×4, 3% moles, try 2
    You: safe, 2 flips                      Decoder: safe, 2 flips
    ┼───────────────┼                       ┼───────────────┼
    │ ·   ▲╌╌╌▲   · │                       │ ·   ▲╌╌╌▲   · │
    │               │                       │               │
    │ ·   ·   ·   · │                       │ ·   ·   ·   · │
    │               │                       │               │
    │ ·   ▲   ·   · │                       │ ·   ▲   ·   · │
    │     ╎         │                       │     ╎         │
    │ ·   ▲   ·   · │                       │ ·   ▲   ·   · │
    ┼───────────────┼                       ┼───────────────┼
    Perfect: no repair is shorter than yours.

    Wednesday, 4×4, 3% moles
    You: safe, 2 flips                      Decoder: safe, 2 flips
    ┼───────────────┼                       ┼───────────────┼
    │ ·   ·   ·   ▲ │                       │ ·   ·   ·   ▲ │
    │             ╎ │                       │             ╎ │
    │ ·   ▲╌╌╌▲   ▲ │                       │ ·   ▲╌╌╌▲   ▲ │
    │               │                       │               │
    │ ·   ·   ·   · │                       │ ·   ·   ·   · │
    │               │                       │               │
    │ ·   ·   ·   · │                       │ ·   ·   ·   · │
    ┼───────────────┼                       ┼───────────────┼
    Perfect: no repair is shorter than yours.

    Thursday, 4×4, 3% moles
    You: safe, 2 flips                      Decoder: safe, 2 flips
    ┼─────────╎─────┼                       ┼─────────╎─────┼
    │ ·   ·   ▲   · │                       │ ·   ·   ▲   · │
    │               │                       │               │
    │ ·   ·   ·   · │                       │ ·   ·   ·   · │
    │               │                       │               │
    │ ·   ▲╌╌╌▲   · │                       │ ·   ▲╌╌╌▲   · │
    │               │                       │               │
    │ ·   ·   ▲   · │                       │ ·   ·   ▲   · │
    ┼─────────╎─────┼                       ┼─────────╎─────┼
    Perfect: no repair is shorter than yours.

    Friday, 4×4, 3% moles
    You: safe, 3 flips                      Decoder: safe, 3 flips
    ┼───────────────┼                       ┼───────────────┼
    │ ·   ·   ·   ▲ │                       │ ·   ·   ·   ▲ │
    │             ╎ │                       │             ╎ │
    │ ▲   ·   ·   ▲ │                       │ ▲   ·   ·   ▲ │
    │ ╎             │                       │ ╎             │
    │ ▲   ·   ·   · │                       │ ▲   ·   ·   · │
    │               │                       │               │
    │ ·   ·   ▲╌╌╌▲ │                       │ ·   ·   ▲╌╌╌▲ │
    ┼───────────────┼                       ┼───────────────┼
    Perfect: no repair is shorter than yours.

    Saturday, 4×4, 3% moles
    You: safe, 2 flips                      Decoder: safe, 2 flips
    ┼───────────────┼                       ┼───────────────┼
    │ ·   ·   ▲   ▲ │                       │ ·   ·   ▲   ▲ │
    │         ╎   ╎ │                       │         ╎   ╎ │
    │ ·   ·   ▲   ▲ │                       │ ·   ·   ▲   ▲ │
    │               │                       │               │
    │ ·   ·   ·   · │                       │ ·   ·   ·   · │
    │               │                       │               │
    │ ·   ·   ·   · │                       │ ·   ·   ·   · │
    ┼───────────────┼                       ┼───────────────┼
    Perfect: no repair is shorter than yours.

    Sunday, 4×4, 3% moles
    You: safe, 2 flips                      Decoder: safe, 2 flips
    ┼─╎─────────────┼                       ┼─╎─────────────┼
    │ ▲   ·   ·   · │                       │ ▲   ·   ·   · │
    │               │                       │               │
    │ ·   ·   ·   · │                       │ ·   ·   ·   · │
    │               │                       │               │
    │ ·   ·   ▲   · │                       │ ·   ·   ▲   · │
    │         ╎     │                       │         ╎     │
    │ ▲   ·   ▲   · │                       │ ▲   ·   ▲   · │
    ┼─╎─────────────┼                       ┼─╎─────────────┼
    Perfect: no repair is shorter than yours.

    Sunday, 4×4, 3% moles, try 2
    You: safe, 2 flips                      Decoder: safe, 2 flips
    ┼─╎─────────────┼                       ┼─╎─────────────┼
    │ ▲   ·   ·   · │                       │ ▲   ·   ·   · │
    │               │                       │               │
    │ ·   ·   ·   · │                       │ ·   ·   ·   · │
    │               │                       │               │
    │ ·   ·   ▲   · │                       │ ·   ·   ▲   · │
    │         ╎     │                       │         ╎     │
    │ ▲   ·   ▲   · │                       │ ▲   ·   ▲   · │
    ┼─╎─────────────┼                       ┼─╎─────────────┼
    Perfect: no repair is shorter than yours.

              You                               Decoder
    Monday      3  safe, 2 flips                  3  safe, 2 flips
    Tuesday     3  safe, 2 flips                  3  safe, 2 flips
    Wednesday   3  safe, 2 flips                  3  safe, 2 flips
    Thursday    3  safe, 2 flips                  3  safe, 2 flips
    Friday      3  safe, 3 flips                  3  safe, 3 flips
    Saturday    3  safe, 2 flips                  3  safe, 2 flips
    Sunday      3  safe, 2 flips                  3  safe, 2 flips
    Total      21                                21

    The week is a draw.
    """
  expect_output(
    "replay --seed 1 --side 4 --moles 3 sllljsjeeslhjjsjetslhjjsjeesjllsleeskhksleesjlsjlljsleesjlksjeeskllksjetskllksjeetn",
    expected,
  )
}
