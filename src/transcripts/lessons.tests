// What a replay prints for each lesson.
import server/scenarios
import ../main { expect_output }
import ../players { lost_monday }

test "a perfect repair is told so, under the pictures" with scenarios {
  expected = """
    Monday, 5×5, 6% moles
    You: safe, 2 flips                      Decoder: safe, 2 flips
    ┼───────────────────┼                   ┼───────────────────┼
    │ ·   ·   ·   ·   · │                   │ ·   ·   ·   ·   · │
    │                   │                   │                   │
    │ ·   ·   ·   ·   · │                   │ ·   ·   ·   ·   · │
    │                   │                   │                   │
    │ ▲╌╌╌▲   ·   ·   · │                   │ ▲╌╌╌▲   ·   ·   · │
    │                   │                   │                   │
    │ ·   ·   ·   ▲╌╌╌▲ │                   │ ·   ·   ·   ▲╌╌╌▲ │
    │                   │                   │                   │
    │ ·   ·   ·   ·   · │                   │ ·   ·   ·   ·   · │
    ┼───────────────────┼                   ┼───────────────────┼
    Perfect: no repair is shorter than yours.

              You                               Decoder
    Monday      3  safe, 2 flips                  3  safe, 2 flips
    Total       3                                 3
    """
  expect_output("replay --seed 2 slnsle", expected)
}

test "a loss with the fewest flips is counted as bad luck" with scenarios {
  expected = """
    Monday, 5×5, 6% moles
    You: loop both ways, 5 flips            Decoder: loop both ways, 5 flips
    ┼─────█─────────────┼                   ┼─────█─────────────┼
    │ ·   ▲███▲███▲   · │                   │ ·   ▲███▲███▲   · │
    │             █     │                   │             █     │
    │ ·   ·   ·   █   · │                   │ ·   ·   ·   █   · │
    │             █     │                   │             █     │
    │ ·   ·   ·   ▲   · │                   │ ·   ·   ·   ▲   · │
    │             █     │                   │             █     │
    ██████▲   ·   ████▲██                   ██████▲   ·   ████▲██
    │     █             │                   │     █             │
    │ ·   █   ·   ·   · │                   │ ·   █   ·   ·   · │
    ┼─────█─────────────┼                   ┼─────█─────────────┼
    Bad luck: no repair is shorter than yours.

              You                               Decoder
    Monday      0  loop both ways, 5 flips        0  loop both ways, 5 flips
    Total       0                                 0
    Lost days: 0 avoidable, 1 bad luck
    """
  expect_output("replay --seed 559 slnsjjnshhe", expected)
}

test "a loss that the shortest repair avoids is counted as avoidable" with scenarios {
  expected = """
    Monday, 5×5, 6% moles
    You: east-west loop, 4 flips            Shortest: safe, 3 flips
    ┼───────────────────┼                   ┼───────────────────┼
    │ ·   ·   ·   ·   · │                   │ ·   ·   ·   ·   · │
    │                   │                   │                   │
    │ ·   ·   ·   ·   · │                   │ ·   ·   ·   ·   · │
    │                   │                   │                   │
    │ ·   ·   ·   ·   · │                   │ ·   ·   ·   ·   · │
    │                   │                   │                   │
    ██████▲   ████████▲██                   ╌╌·╌╌╌▲   ·   ·   ▲╌╌
    │     █   █         │                   │                   │
    │ ·   ▲███▲   ·   · │                   │ ·   ▲╌╌╌▲   ·   · │
    ┼───────────────────┼                   ┼───────────────────┼
    Avoidable: a shortest repair, of 3 flips, is safe.

              You                               Decoder
    Monday      0  east-west loop, 4 flips        4  safe, 3 flips
    Total       0                                 4
    Lost days: 1 avoidable, 0 bad luck
    """
  expect_output("replay --seed 8 --shortest {lost_monday}", expected)
}

test "a safe repair is lucky if the shortest loses" with scenarios {
  expected = """
    Monday, 5×5, 6% moles
    You: safe, 5 flips                      Shortest: east-west loop, 4 flips
    ┼─────║───────────┃─┼                   ┼─█───█─────────────┼
    │ ╔═══╝   ·   ·   ┃ │                   │ █████   ·   ·   · │
    │ ║               ┃ │                   │ ╎                 │
    ━━▲   ·   ·   ·   ┗━━                   │ ▲   ·   ·   ·   · │
    │                   │                   │                   │
    │ ·   ·   ·   ·   · │                   │ ·   ·   ·   ·   · │
    │                   │                   │                   │
    │ ·   ·   ·   ·   · │                   │ ·   ·   ·   ·   · │
    │                   │                   │                   │
    ══▲━━━▲   ▲╌╌╌▲   ▲══                   ██▲   ▲███▲███▲███▲██
    ┼─────║───────────┃─┼                   ┼─█───█─────────────┼
    Lucky: a shortest repair, of 4 flips, loses.

              You                               Decoder
    Monday      3  safe, 5 flips                  0  east-west loop, 4 flips
    Total       3                                 0
    """
  expect_output("replay --seed 59 --shortest shkknslnsle", expected)
}

test "each finished garden has its lesson, and one that's under way has none" with scenarios {
  expected = """
    Monday, 5×5, 6% moles
    You: safe, 6 flips                      Shortest: safe, 4 flips
    ┼─────────────┃───┃─┼                   ┼───────────────────┼
    │ ·   ·   ·   ▲═══▲ │                   │ ·   ·   ·   ▲╌╌╌▲ │
    │                   │                   │                   │
    │ ·   ·   ·   ·   · │                   │ ·   ·   ·   ·   · │
    │                   │                   │                   │
    ╌╌·╌╌╌▲   ·   ·   ▲╌╌                   ╌╌·╌╌╌▲   ·   ·   ▲╌╌
    │                   │                   │                   │
    │ ·   ·   ·   ·   · │                   │ ·   ·   ·   ·   · │
    │                   │                   │                   │
    │ ·   ▲╌╌╌▲   ┏━━━┓ │                   │ ·   ▲╌╌╌▲   ·   · │
    ┼─────────────┃───┃─┼                   ┼───────────────────┼
    Safe, but 4 flips would have done.

    Tuesday, 5×5, 9% moles
    You: loop both ways, 6 flips            Shortest: north-south loop, 5 flips
    ┼─────────────────█─┼                   ┼─────────────────█─┼
    │ ·   ·   ·   ·   █ │                   │ ·   ·   ·   ·   █ │
    │                 █ │                   │                 █ │
    │ ·   ·   ·   ·   ▲ │                   │ ·   ·   ·   ·   ▲ │
    │                 █ │                   │                 █ │
    ██████▲███████▲   ███                   │ ·   ▲╌╌╌·╌╌╌▲   █ │
    │             █     │                   │                 █ │
    │ ·   ·   ·   ▲╌╌╌▲ │                   │ ·   ·   ·   ▲███▲ │
    │             █     │                   │             █     │
    │ ·   ·   ·   ▲████ │                   │ ·   ·   ·   ▲████ │
    ┼─────────────────█─┼                   ┼─────────────────█─┼
    Bad luck: a shortest repair, of 5 flips, loses too.

    Wednesday, 7×7, 7% moles
    ┼───────────────────────────┼
    │ ·   ·   ·   ·   ·   ·   · │
    │                           │
    │ ·   ·   ·   ·   ▲  [▲]  · │
    │                           │
    │ ·   ·   ·   ·   ·   ·   · │
    │                           │
    │ ▲   ·   ·   ·   ·   ·   ▲ │
    │                           │
    │ ▲   ▲   ·   ·   ·   ·   · │
    │                           │
    │ ▲   ·   ▲   ▲   ·   ·   ▲ │
    │                           │
    │ ·   ·   ·   ·   ·   ·   · │
    ┼───────────────────────────┼

              You                               Decoder
    Monday      3  safe, 6 flips                  4  safe, 4 flips
    Tuesday     0  loop both ways, 6 flips        0  loop both ways, 6 flips
    Total       3                                 4
    Lost days: 0 avoidable, 1 bad luck
    """
  expect_output("replay --seed 131 --shortest skljnshhnsleesjllnsjnshjeen", expected)
}

test "a loss is a toss-up if the decoder's repair is as short as the shortest, and only it is safe"
    with scenarios {
  expected = """
    Monday, 5×5, 6% moles
    You: east-west loop, 7 flips            Decoder: safe, 6 flips
    ┼───────────────────┼                   ┼───────────────────┼
    │ ·   ·   ▲╌╌╌▲   · │                   │ ·   ·   ▲╌╌╌▲   · │
    │                   │                   │                   │
    ██▲   ·   ·   ████▲██                   ━━▲   ·   ·   ╔═══▲━━
    │ █           █     │                   │ ║           ║     │
    │ ▲   ·   ████▲   · │                   ━━▲   ·   ·   ▲━━━━━━
    │ █       █         │                   │                   │
    │ ▲███▲   █   ·   · │                   │ ▲╌╌╌▲   ·   ·   · │
    │     █   █         │                   │                   │
    │ ·   ▲███▲   ·   · │                   │ ·   ▲╌╌╌▲   ·   · │
    ┼───────────────────┼                   ┼───────────────────┼
    Toss-up: one repair of 6 flips is safe, and another loses.

    Monday, 5×5, 6% moles, try 2
    You: safe, 6 flips                      Decoder: safe, 6 flips
    ┼───────────────────┼                   ┼───────────────────┼
    │ ·   ·   ▲╌╌╌▲   · │                   │ ·   ·   ▲╌╌╌▲   · │
    │                   │                   │                   │
    │ ▲   ·   ·   ╔═══▲ │                   ━━▲   ·   ·   ╔═══▲━━
    │ ╎           ║   ┃ │                   │ ║           ║     │
    │ ▲   ·   ·   ▲━━━┛ │                   ━━▲   ·   ·   ▲━━━━━━
    │                   │                   │                   │
    │ ▲╌╌╌▲   ·   ·   · │                   │ ▲╌╌╌▲   ·   ·   · │
    │                   │                   │                   │
    │ ·   ▲╌╌╌▲   ·   · │                   │ ·   ▲╌╌╌▲   ·   · │
    ┼───────────────────┼                   ┼───────────────────┼
    Perfect: no repair is shorter than yours.

              You                               Decoder
    Monday      0  east-west loop, 7 flips        4  safe, 6 flips
    Total       0                                 4
    Lost days: 0 avoidable, 1 bad luck
    """
  expect_output("replay --seed 85 slnshnsjnsjnskklethhjsjjsljsljsljjslke", expected)
}

test "a loss is a toss-up, and bad luck, if only the shortest of the two is safe" with scenarios {
  expected = """
    Monday, 5×5, 6% moles
    You: north-south loop, 8 flips          Shortest: safe, 7 flips
    ┼─────────────────█─┼                   ┼───────────────────┼
    ██▲   ·   ▲╌╌╌▲   ███                   │ ▲   ·   ▲╌╌╌▲   · │
    │ █                 │                   │ ╎                 │
    │ █   ·   ·   ▲   · │                   │ ·   ·   ·   ▲   · │
    │ █           ╎     │                   │ ╎           ╎     │
    ██▲   ·   ·   ▲   ▲██                   │ ▲   ·   ·   ▲   ▲ │
    │                 █ │                   │                 ╎ │
    │ ·   ▲   ·   ▲   ▲ │                   │ ·   ▲   ·   ▲   ▲ │
    │     ╎       ╎   █ │                   │     ╎       ╎     │
    │ ·   ▲   ·   ▲   █ │                   │ ·   ▲   ·   ▲   · │
    ┼─────────────────█─┼                   ┼───────────────────┼
    Toss-up: one repair of 7 flips is safe, and another loses.

              You                               Decoder
    Monday      0  north-south loop, 8 flips      0  loop both ways, 7 flips
    Total       0                                 0
    Lost days: 0 avoidable, 1 bad luck
    """
  expect_output("replay --seed 245 --shortest jjshlljsjljsljsjjsjlljshkke", expected)
}

test "a safe repair gets the toss-up too, and keeps its points" with scenarios {
  expected = """
    Monday, 5×5, 6% moles
    You: safe, 7 flips                      Decoder: safe, 5 flips
    ┼───────────────────┼                   ┼───────────────────┼
    │ ·   ·   ·   ·   ▲ │                   │ ·   ·   ·   ·   ▲ │
    │                 ╎ │                   │                 ╎ │
    │ ▲╌╌╌▲   ·   ·   ▲ │                   │ ▲╌╌╌▲   ·   ·   ▲ │
    │                   │                   │                   │
    │ ·   ·   ▲╌╌╌┏━━━┓ │                   │ ·   ·   ▲╌╌╌·   · │
    │             ║   ┃ │                   │             ╎     │
    │ ·   ·   ·   ▲   ┃ │                   │ ·   ·   ·   ▲   · │
    │             ┃   ┃ │                   │                   │
    │ ·   ·   ·   ▲═══▲ │                   │ ·   ·   ·   ▲╌╌╌▲ │
    ┼───────────────────┼                   ┼───────────────────┼
    Toss-up: one repair of 5 flips is safe, and another loses.

              You                               Decoder
    Monday      3  safe, 7 flips                  4  safe, 5 flips
    Total       3                                 4
    """
  expect_output("replay --seed 3325 ljsllljjsjljsjhhjslljje", expected)
}

test "it isn't a toss-up if both of the short repairs lose" with scenarios {
  expected = """
    Monday, 5×5, 6% moles
    You: safe, 6 flips                      Decoder: east-west loop, 5 flips
    ┼───────────────────┼                   ┼───────────────────┼
    │ ▲═══════════╗   · │                   │ ▲████████████   · │
    │ ┃           ║     │                   │ █           █     │
    ══▲   ·   ·   ▲   ▲══                   ██▲   ·   ·   ▲███▲██
    │             ┃   ┃ │                   │                   │
    │ ╔═══▲━━━▲═══▲   ┃ │                   │ ╔═══▲   ▲╌╌╌▲   · │
    │ ║               ┃ │                   │ ║   ┃             │
    ━━▲   ·   ·   ·   ┗━━                   │ ▲━━━┛   ·   ·   · │
    │                   │                   │                   │
    │ ·   ·   ·   ·   · │                   │ ·   ·   ·   ·   · │
    ┼───────────────────┼                   ┼───────────────────┼
    Lucky: a shortest repair, of 5 flips, loses.

              You                               Decoder
    Monday      3  safe, 6 flips                  0  east-west loop, 5 flips
    Total       3                                 0
    """
  expect_output("replay --seed 6511 sjljsllksjlljshkke", expected)
}
