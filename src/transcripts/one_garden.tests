// How a replay draws one garden, before and after it's handed in.
import server/scenarios
import ../main { expect_output }

test "a replay with no moves shows Monday's hills, even for the largest seed" with scenarios {
  expected = """
    Monday, 3×3, 50% moles
    ┼───────────┼
    │[▲]  ·   · │
    │           │
    │ ·   ▲   · │
    │           │
    │ ▲   ·   ▲ │
    ┼───────────┼

              You                               Decoder
    Total       0                                 0
    """
  expect_output("replay --seed 18446744073709551615 --side 3 --moles 50", expected)
}

test "a garden that's under way shows the paths so far, and the spade if it's in" with scenarios {
  expected = """
    Monday, 5×5, 6% moles
    ┼───────────────────┼
    ━━╸   ·   ·   ·   ▲━━
    │                   │
    │ ╻   ·   ·   ·   ▲ │
    │ ┃                 │
    ━━┛   ·   ·   ·  «▲»━
    │                   │
    │ ▲   ▲   ·   ·   · │
    │                   │
    │ ▲   ·   ·   ·   · │
    ┼───────────────────┼

              You                               Decoder
    Total       0                                 0
    """
  expect_output("replay --seed 1 shnsjjuhe", expected)
}

test "a wide garden's two pictures are drawn whole, and don't overlap" with scenarios {
  expected = """
    Monday, 12×12, 6% moles
    You: east-west loop, 17 flips                       Decoder: safe, 15 flips
    ┼─────────────────────────────█───────────────█─┼   ┼─────────────────────────────║───┃─────────────┼
    │ ·   ·   ·   ·   ·   ·   ·   ████▲███████▲███▲ │   │ ·   ·   ·   ·   ·   ·   ·   ╚═══▲   ·   ▲╌╌╌▲ │
    │                                               │   │                                               │
    │ ·   ·   ▲   ·   ·   ·   ·   ·   ·   ·   ·   · │   │ ·   ·   ▲   ·   ·   ·   ·   ·   ·   ·   ·   · │
    │         ╎                                     │   │         ╎                                     │
    │ ·   ·   ▲   ·   ·   ·   ·   ·   ·   ▲   ·   · │   │ ·   ·   ▲   ·   ·   ·   ·   ·   ·   ▲   ·   · │
    │                                     ╎         │   │                                     ╎         │
    │ ·   ·   ·   ·   ·   ·   ·   ·   ·   ▲   ·   · │   │ ·   ·   ·   ·   ·   ·   ·   ·   ·   ▲   ·   · │
    │                                               │   │                                               │
    │ ▲   ·   ·   ·   ·   ·   ·   ·   ·   ·   ·   · │   │ ▲   ·   ·   ·   ·   ·   ·   ·   ·   ·   ·   · │
    │ ╎                                             │   │ ╎                                             │
    │ ▲   ·   ·   ·   ·   ·   ·   ·   ·   ·   ·   · │   │ ▲   ·   ·   ·   ·   ·   ·   ·   ·   ·   ·   · │
    │                                               │   │                                               │
    │ ·   ·   ·   ·   ·   ·   ·   ·   ·   ·   ·   · │   │ ·   ·   ·   ·   ·   ·   ·   ·   ·   ·   ·   · │
    │                                               │   │                                               │
    │ ·   ·   ·   ·   ·   ·   ·   ·   ·   ·   ▲╌╌╌▲ │   │ ·   ·   ·   ·   ·   ·   ·   ·   ·   ·   ▲╌╌╌▲ │
    │                                               │   │                                               │
    ╌╌▲   ·   ·   ·   ·   ·   ·   ·   ·   ▲   ·   ▲╌╌   ╌╌▲   ·   ·   ·   ·   ·   ·   ·   ·   ▲   ·   ▲╌╌
    │                                     ╎         │   │                                     ╎         │
    │ ·   ▲╌╌╌·   ·   ·   ·   ·   ▲   ·   ▲   ·   · │   │ ·   ▲═══╗   ·   ·   ·   ·   ▲   ·   ▲   ·   · │
    │         ╎                   ╎                 │   │     ┃   ║                   ╎                 │
    │ ·   ·   ▲   ·   ·   ·   ·   ▲   ·   ·   ·   · │   │ ·   ┗━━━▲   ·   ·   ·   ·   ▲   ·   ·   ·   · │
    │                                               │   │                                               │
    ██████▲███████████▲███▲███████▲   ·   ·   ·   ▲██   ╌╌·╌╌╌▲   ·   ·   ▲╌╌╌▲   ·   ▲━━━┓   ·   ·   ▲╌╌
    ┼─────────────────────────────█───────────────█─┼   ┼─────────────────────────────║───┃─────────────┼
    Avoidable: a shortest repair, of 15 flips, is safe.

              You                               Decoder
    Monday      0  east-west loop, 17 flips       4  safe, 15 flips
    Total       0                                 4
    Lost days: 1 avoidable, 0 bad luck
    """
  expect_output(
    "replay --seed 295 --side 12 --moles 6 sllnsknsjnsjnsjnslnshnsljnsknsknslllnslle",
    expected,
  )
}
