// What a replay prints when a later try is given up.
import server/scenarios
import ../main { expect_output }
import ../players { lost_monday, safe_monday }

test "g gives up a stray try, and the week goes on" with scenarios {
  expected = """
    Monday, 5×5, 6% moles
    You: east-west loop, 4 flips            Decoder: safe, 3 flips
    ┼───────────────────┼                   ┼───────────────────┼
    │ ·   ·   ·   ·   · │                   │ ·   ·   ·   ·   · │
    │                   │                   │                   │
    │ ·   ·   ·   ·   · │                   │ ·   ·   ·   ·   · │
    │                   │                   │                   │
    │ ·   ·   ·   ·   · │                   │ ·   ·   ·   ·   · │
    │                   │                   │                   │
    ██████▲   ████████▲██                   ╌╌·╌╌╌▲   ·   ·   ▲╌╌
    │     █   █         │                   │                   │
    │ ·   ▲███▲   ·   · │                   │ ·   ▲╌╌╌▲   ·   · │
    ┼───────────────────┼                   ┼───────────────────┼
    Avoidable: a shortest repair, of 3 flips, is safe.

    Tuesday, 5×5, 9% moles
    ┼───────────────────┼
    │ ·  [▲]  ·   ·   ▲ │
    │                   │
    │ ▲   ▲   ·   ·   · │
    │                   │
    │ ·   ·   ▲   ·   · │
    │                   │
    │ ·   ·   ▲   ·   ▲ │
    │                   │
    │ ·   ▲   ·   ▲   ▲ │
    ┼───────────────────┼

              You                               Decoder
    Monday      0  east-west loop, 4 flips        4  safe, 3 flips
    Total       0                                 4
    Lost days: 1 avoidable, 0 bad luck
    """
  expect_output("replay --seed 8 {lost_monday}tege", expected)
}

test "a try that's given up isn't shown, and g does nothing on a first try or in a review"
    with scenarios {
  expected = """
    Monday, 5×5, 6% moles
    You: east-west loop, 4 flips            Decoder: safe, 3 flips
    ┼───────────────────┼                   ┼───────────────────┼
    │ ·   ·   ·   ·   · │                   │ ·   ·   ·   ·   · │
    │                   │                   │                   │
    │ ·   ·   ·   ·   · │                   │ ·   ·   ·   ·   · │
    │                   │                   │                   │
    │ ·   ·   ·   ·   · │                   │ ·   ·   ·   ·   · │
    │                   │                   │                   │
    ██████▲   ████████▲██                   ╌╌·╌╌╌▲   ·   ·   ▲╌╌
    │     █   █         │                   │                   │
    │ ·   ▲███▲   ·   · │                   │ ·   ▲╌╌╌▲   ·   · │
    ┼───────────────────┼                   ┼───────────────────┼
    Avoidable: a shortest repair, of 3 flips, is safe.

    Monday, 5×5, 6% moles, try 2
    You: safe, 3 flips                      Decoder: safe, 3 flips
    ┼───────────────────┼                   ┼───────────────────┼
    │ ·   ·   ·   ·   · │                   │ ·   ·   ·   ·   · │
    │                   │                   │                   │
    │ ·   ·   ·   ·   · │                   │ ·   ·   ·   ·   · │
    │                   │                   │                   │
    │ ·   ·   ·   ·   · │                   │ ·   ·   ·   ·   · │
    │                   │                   │                   │
    ╌╌·╌╌╌▲   ·   ·   ▲╌╌                   ╌╌·╌╌╌▲   ·   ·   ▲╌╌
    │                   │                   │                   │
    │ ·   ▲╌╌╌▲   ·   · │                   │ ·   ▲╌╌╌▲   ·   · │
    ┼───────────────────┼                   ┼───────────────────┼
    Perfect: no repair is shorter than yours.

              You                               Decoder
    Monday      0  east-west loop, 4 flips        4  safe, 3 flips
    Total       0                                 4
    Lost days: 1 avoidable, 0 bad luck
    """

  // The first try is `lost_monday`, with a g before it and another part of the way through.
  first_try = "g{lost_monday[..2]}g{lost_monday[2..]}"
  expect_output("replay --seed 8 {first_try}gtsjngt{safe_monday}tshgg", expected)
}

test "a try with no hills left can be given up, and the next one takes its number" with scenarios {
  expected = """
    Monday, 5×5, 6% moles
    You: east-west loop, 4 flips            Decoder: safe, 3 flips
    ┼───────────────────┼                   ┼───────────────────┼
    │ ·   ·   ·   ·   · │                   │ ·   ·   ·   ·   · │
    │                   │                   │                   │
    │ ·   ·   ·   ·   · │                   │ ·   ·   ·   ·   · │
    │                   │                   │                   │
    │ ·   ·   ·   ·   · │                   │ ·   ·   ·   ·   · │
    │                   │                   │                   │
    ██████▲   ████████▲██                   ╌╌·╌╌╌▲   ·   ·   ▲╌╌
    │     █   █         │                   │                   │
    │ ·   ▲███▲   ·   · │                   │ ·   ▲╌╌╌▲   ·   · │
    ┼───────────────────┼                   ┼───────────────────┼
    Avoidable: a shortest repair, of 3 flips, is safe.

    Monday, 5×5, 6% moles, try 2
    ┼───────────────────┼
    │ ·   ·   ·   ·   · │
    │                   │
    │ ·   ·   ·   ·   · │
    │                   │
    │ ·   ·   ·   ·   · │
    │                   │
    │ ·  [▲]  ·   ·   ▲ │
    │                   │
    │ ·   ▲   ▲   ·   · │
    ┼───────────────────┼

              You                               Decoder
    Monday      0  east-west loop, 4 flips        4  safe, 3 flips
    Total       0                                 4
    Lost days: 1 avoidable, 0 bad luck
    """
  not_handed_in = lost_monday.trim_suffix("e")
  expect_output("replay --seed 8 {lost_monday}t{not_handed_in}gtu", expected)
}

test "Sunday's try can be given up, and g does nothing once the week is over" with scenarios {
  expected = """
    Monday, 4×4, 3% moles
    You: safe, 2 flips                      Decoder: safe, 2 flips
    ┼───────────────┼                       ┼───────────────┼
    │ ·   ·   ·   · │                       │ ·   ·   ·   · │
    │               │                       │               │
    │ ·   ·   ▲╌╌╌▲ │                       │ ·   ·   ▲╌╌╌▲ │
    │               │                       │               │
    │ ·   ▲   ·   · │                       │ ·   ▲   ·   · │
    │     ╎         │                       │     ╎         │
    │ ·   ▲   ·   · │                       │ ·   ▲   ·   · │
    ┼───────────────┼                       ┼───────────────┼
    Perfect: no repair is shorter than yours.

    Tuesday, 4×4, 3% moles
    You: safe, 2 flips                      Decoder: safe, 2 flips
    ┼───────────────┼                       ┼───────────────┼
    │ ·   ▲╌╌╌▲   · │                       │ ·   ▲╌╌╌▲   · │
    │               │                       │               │
    │ ·   ·   ·   · │                       │ ·   ·   ·   · │
    │               │                       │               │
    │ ·   ▲   ·   · │                       │ ·   ▲   ·   · │
    │     ╎         │                       │     ╎         │
    │ ·   ▲   ·   · │                       │ ·   ▲   ·   · │
    ┼───────────────┼                       ┼───────────────┼
    Perfect: no repair is shorter than yours.

    Wednesday, 4×4, 3% moles
    You: safe, 2 flips                      Decoder: safe, 2 flips
    ┼───────────────┼                       ┼───────────────┼
    │ ·   ·   ·   ▲ │                       │ ·   ·   ·   ▲ │
    │             ╎ │                       │             ╎ │
    │ ·   ▲╌╌╌▲   ▲ │                       │ ·   ▲╌╌╌▲   ▲ │
    │               │                       │               │
    │ ·   ·   ·   · │                       │ ·   ·   ·   · │
    │               │                       │               │
    │ ·   ·   ·   · │                       │ ·   ·   ·   · │
    ┼───────────────┼                       ┼───────────────┼
    Perfect: no repair is shorter than yours.

    Thursday, 4×4, 3% moles
    You: safe, 2 flips                      Decoder: safe, 2 flips
    ┼─────────╎─────┼                       ┼─────────╎─────┼
    │ ·   ·   ▲   · │                       │ ·   ·   ▲   · │
    │               │                       │               │
    │ ·   ·   ·   · │                       │ ·   ·   ·   · │
    │               │                       │               │
    │ ·   ▲╌╌╌▲   · │                       │ ·   ▲╌╌╌▲   · │
    │               │                       │               │
    │ ·   ·   ▲   · │                       │ ·   ·   ▲   · │
    ┼─────────╎─────┼                       ┼─────────╎─────┼
    Perfect: no repair is shorter than yours.

    Friday, 4×4, 3% moles
    You: safe, 3 flips                      Decoder: safe, 3 flips
    ┼───────────────┼                       ┼───────────────┼
    │ ·   ·   ·   ▲ │                       │ ·   ·   ·   ▲ │
    │             ╎ │                       │             ╎ │
    │ ▲   ·   ·   ▲ │                       │ ▲   ·   ·   ▲ │
    │ ╎             │                       │ ╎             │
    │ ▲   ·   ·   · │                       │ ▲   ·   ·   · │
    │               │                       │               │
    │ ·   ·   ▲╌╌╌▲ │                       │ ·   ·   ▲╌╌╌▲ │
    ┼───────────────┼                       ┼───────────────┼
    Perfect: no repair is shorter than yours.

    Saturday, 4×4, 3% moles
    You: safe, 2 flips                      Decoder: safe, 2 flips
    ┼───────────────┼                       ┼───────────────┼
    │ ·   ·   ▲   ▲ │                       │ ·   ·   ▲   ▲ │
    │         ╎   ╎ │                       │         ╎   ╎ │
    │ ·   ·   ▲   ▲ │                       │ ·   ·   ▲   ▲ │
    │               │                       │               │
    │ ·   ·   ·   · │                       │ ·   ·   ·   · │
    │               │                       │               │
    │ ·   ·   ·   · │                       │ ·   ·   ·   · │
    ┼───────────────┼                       ┼───────────────┼
    Perfect: no repair is shorter than yours.

    Sunday, 4×4, 3% moles
    You: safe, 2 flips                      Decoder: safe, 2 flips
    ┼─╎─────────────┼                       ┼─╎─────────────┼
    │ ▲   ·   ·   · │                       │ ▲   ·   ·   · │
    │               │                       │               │
    │ ·   ·   ·   · │                       │ ·   ·   ·   · │
    │               │                       │               │
    │ ·   ·   ▲   · │                       │ ·   ·   ▲   · │
    │         ╎     │                       │         ╎     │
    │ ▲   ·   ▲   · │                       │ ▲   ·   ▲   · │
    ┼─╎─────────────┼                       ┼─╎─────────────┼
    Perfect: no repair is shorter than yours.

              You                               Decoder
    Monday      3  safe, 2 flips                  3  safe, 2 flips
    Tuesday     3  safe, 2 flips                  3  safe, 2 flips
    Wednesday   3  safe, 2 flips                  3  safe, 2 flips
    Thursday    3  safe, 2 flips                  3  safe, 2 flips
    Friday      3  safe, 3 flips                  3  safe, 3 flips
    Saturday    3  safe, 2 flips                  3  safe, 2 flips
    Sunday      3  safe, 2 flips                  3  safe, 2 flips
    Total      21                                21

    The week is a draw.
    """
  expect_output(
    "replay --seed 1 --side 4 --moles 3 sllljsjeeslhjjsjeesjllsleeskhksleesjlsjlljsleesjlksjeeskllksjetskgeg",
    expected,
  )
}
