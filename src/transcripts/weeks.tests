// What a replay prints for a whole week.
import server/scenarios
import ../main { expect_output }

test "a week with more points than the decoder's is won" with scenarios {
  expected = """
    Monday, 3×3, 20% moles
    You: east-west loop, 2 flips            Decoder: east-west loop, 2 flips
    ┼─────╎─────┼                           ┼─────╎─────┼
    ██▲███▲███▲██                           ██▲███▲███▲██
    │           │                           │           │
    │ ·   ·   · │                           │ ·   ·   · │
    │           │                           │           │
    │ ·   ▲   · │                           │ ·   ▲   · │
    ┼─────╎─────┼                           ┼─────╎─────┼
    Bad luck: no repair is shorter than yours.

    Tuesday, 3×3, 20% moles
    You: north-south loop, 2 flips          Decoder: north-south loop, 2 flips
    ┼─█─────────┼                           ┼─█─────────┼
    │ █   ▲━━━▲ │                           │ █   ▲━━━▲ │
    │ █   ║   ║ │                           │ █   ║   ║ │
    │ ▲   ╚═══╝ │                           │ ▲   ╚═══╝ │
    │ █         │                           │ █         │
    │ ▲   ·   · │                           │ ▲   ·   · │
    ┼─█─────────┼                           ┼─█─────────┼
    Bad luck: no repair is shorter than yours.

    Wednesday, 3×3, 20% moles
    You: north-south loop, 2 flips          Decoder: north-south loop, 2 flips
    ┼─────█─────┼                           ┼─────█─────┼
    │ ▲███▲╌╌╌▲ │                           │ ▲███▲╌╌╌▲ │
    │ █         │                           │ █         │
    │ ▲   ·   · │                           │ ▲   ·   · │
    │ █         │                           │ █         │
    │ █████   · │                           │ █████   · │
    ┼─────█─────┼                           ┼─────█─────┼
    Bad luck: no repair is shorter than yours.

    Thursday, 3×3, 20% moles
    You: safe, 3 flips                      Decoder: loop both ways, 3 flips
    ┼───────────┼                           ┼─█─────────┼
    │ ▲╌╌╌·   · │                           │ ▲████   · │
    │     ╎     │                           │     █     │
    │ ·   ▲   · │                           │ ·   ▲   · │
    │           │                           │     █     │
    │ ·   ▲╌╌╌▲ │                           ███   ▲███▲██
    ┼───────────┼                           ┼─█─────────┼
    Perfect: no repair is shorter than yours.

    Friday, 3×3, 20% moles
    You: safe, 2 flips                      Decoder: safe, 2 flips
    ┼─╎─────────┼                           ┼─╎─────────┼
    │ ▲   ·   · │                           │ ▲   ·   · │
    │           │                           │           │
    │ ·   ·   · │                           │ ·   ·   · │
    │           │                           │           │
    │ ▲   ▲╌╌╌▲ │                           │ ▲   ▲╌╌╌▲ │
    ┼─╎─────────┼                           ┼─╎─────────┼
    Perfect: no repair is shorter than yours.

    Saturday, 3×3, 20% moles
    You: safe, 3 flips                      Decoder: north-south loop, 4 flips
    ┼─╎─────────┼                           ┼─█─────────┼
    ╌╌·   ·   ▲╌╌                           ███   ·   ▲██
    │           │                           │         █ │
    │ ·   ▲╌╌╌▲ │                           ███   ▲╌╌╌▲██
    │           │                           │ █         │
    │ ▲   ·   · │                           │ ▲   ·   · │
    ┼─╎─────────┼                           ┼─█─────────┼
    Perfect: no repair is shorter than yours.

    Sunday, 3×3, 20% moles
    You: east-west loop, 2 flips            Decoder: east-west loop, 2 flips
    ┼─────────╎─┼                           ┼─────────╎─┼
    │ ████▲   ▲ │                           │ ████▲   ▲ │
    │ █   █     │                           │ █   █     │
    ███   ▲██████                           ███   ▲██████
    │           │                           │           │
    │ ·   ·   ▲ │                           │ ·   ·   ▲ │
    ┼─────────╎─┼                           ┼─────────╎─┼
    Bad luck: no repair is shorter than yours.

              You                               Decoder
    Monday      0  east-west loop, 2 flips        0  east-west loop, 2 flips
    Tuesday     0  north-south loop, 2 flips      0  north-south loop, 2 flips
    Wednesday   0  north-south loop, 2 flips      0  north-south loop, 2 flips
    Thursday    3  safe, 3 flips                  0  loop both ways, 3 flips
    Friday      3  safe, 2 flips                  3  safe, 2 flips
    Saturday    4  safe, 3 flips                  0  north-south loop, 4 flips
    Sunday      0  east-west loop, 2 flips        0  east-west loop, 2 flips
    Total      10                                 3
    Lost days: 0 avoidable, 4 bad luck

    You beat the decoder!
    """
  expect_output(
    "replay --seed 2 --side 3 --moles 20 shhskeeslljsjeesjlksleesljjsleesklsleeslklksleesjlkskee",
    expected,
  )
}

test "a week with fewer points than the decoder's is lost" with scenarios {
  expected = """
    Monday, 5×5, 6% moles
    You: safe, 6 flips                      Decoder: safe, 4 flips
    ┼─┃───────────────┃─┼                   ┼───────────────────┼
    ━━▲╌╌╌▲   ·   ▲╌╌╌▲━━                   │ ▲╌╌╌▲   ·   ▲╌╌╌▲ │
    │                   │                   │                   │
    │ ·   ·   ▲   ·   · │                   │ ·   ·   ▲   ·   · │
    │         ╎         │                   │         ╎         │
    │ ·   ·   ▲   ·   · │                   │ ·   ·   ▲   ·   · │
    │                   │                   │                   │
    │ ·   ·   ·   ·   · │                   │ ·   ·   ·   ·   · │
    │                   │                   │                   │
    ══▲   ·   ·   ·   ▲══                   ╌╌▲   ·   ·   ·   ▲╌╌
    ┼─┃───────────────┃─┼                   ┼───────────────────┼
    Safe, but 4 flips would have done.

    Tuesday, 5×5, 9% moles
    You: safe, 3 flips                      Decoder: safe, 3 flips
    ┼───────────────────┼                   ┼───────────────────┼
    │ ·   ·   ·   ·   · │                   │ ·   ·   ·   ·   · │
    │                   │                   │                   │
    │ ▲╌╌╌▲   ·   ·   · │                   │ ▲╌╌╌▲   ·   ·   · │
    │                   │                   │                   │
    │ ·   ·   ·   ·   · │                   │ ·   ·   ·   ·   · │
    │                   │                   │                   │
    │ ·   ·   ·   ▲═══▲ │                   │ ·   ·   ·   ▲═══▲ │
    │             ┃   ┃ │                   │             ┃   ┃ │
    │ ·   ·   ·   ▲═══▲ │                   │ ·   ·   ·   ▲═══▲ │
    ┼───────────────────┼                   ┼───────────────────┼
    Perfect: no repair is shorter than yours.

    Wednesday, 7×7, 7% moles
    You: safe, 8 flips                      Decoder: safe, 6 flips
    ┼─║───────────╎───────────┃─┼           ┼─╎───────────╎─────────────┼
    │ ▲   ·   ▲   ▲   ·   ▲╌╌╌▲ │           │ ▲   ·   ▲   ▲   ·   ▲╌╌╌▲ │
    │ ┃       ╎               ┃ │           │         ╎                 │
    ══▲   ·   ▲   ·   ·   ·   ▲══           ╌╌▲   ·   ▲   ·   ·   ·   ▲╌╌
    │                           │           │                           │
    │ ·   ·   ·   ·   ·   ·   · │           │ ·   ·   ·   ·   ·   ·   · │
    │                           │           │                           │
    │ ·   ·   ·   ·   ▲╌╌╌▲   · │           │ ·   ·   ·   ·   ▲╌╌╌▲   · │
    │                           │           │                           │
    │ ·   ·   ·   ·   ·   ·   · │           │ ·   ·   ·   ·   ·   ·   · │
    │                           │           │                           │
    │ ·   ·   ·   ·   ·   ·   · │           │ ·   ·   ·   ·   ·   ·   · │
    │                           │           │                           │
    ━━▲   ·   ·   ▲   ·   ·   ┏━━           │ ▲   ·   ·   ▲   ·   ·   · │
    ┼─║───────────╎───────────┃─┼           ┼─╎───────────╎─────────────┼
    Safe, but 6 flips would have done.

    Thursday, 7×7, 10% moles
    You: north-south loop, 13 flips         Decoder: safe, 8 flips
    ┼─────█─────────────────────┼           ┼─────╎─────────────────────┼
    │ ·   ▲   ·   ·   ·   ·   · │           │ ·   ▲   ·   ·   ·   ·   · │
    │     █                     │           │                           │
    │ ▲   ▲   ·   ·   ·   ▲╌╌╌▲ │           │ ▲   ▲   ·   ·   ·   ▲╌╌╌▲ │
    │ ╎   █                     │           │ ╎   ╎                     │
    │ ▲   ▲████████████   ·   · │           │ ▲   ▲   ·   ·   ·   ·   · │
    │                 █         │           │                           │
    │ ·   ·   ·   ·   █   ·   ▲ │           │ ·   ·   ·   ·   ·   ·   ▲ │
    │                 █       ╎ │           │                         ╎ │
    │ ·   ·   ·   ·   █   ·   ▲ │           │ ·   ·   ·   ·   ·   ·   ▲ │
    │                 █         │           │                           │
    │ ·   ·   ▲███████▲   ·   · │           │ ·   ·   ▲╌╌╌·╌╌╌▲   ·   · │
    │         █                 │           │                           │
    │ ·   ▲████   ·   ·   ▲╌╌╌▲ │           │ ·   ▲   ·   ·   ·   ▲╌╌╌▲ │
    ┼─────█─────────────────────┼           ┼─────╎─────────────────────┼
    Avoidable: a shortest repair, of 8 flips, is safe.

    Friday, 9×9, 8% moles
    You: safe, 10 flips                     Decoder: safe, 10 flips
    ┼───────────────────────────────────┼   ┼───────────────────────────────────┼
    │ ·   ·   ·   ·   ·   ·   ·   ·   · │   │ ·   ·   ·   ·   ·   ·   ·   ·   · │
    │                                   │   │                                   │
    │ ▲   ▲   ·   ·   ·   ·   ·   ▲╌╌╌▲ │   │ ▲   ▲   ·   ·   ·   ·   ·   ▲╌╌╌▲ │
    │ ╎   ╎                             │   │ ╎   ╎                             │
    │ ▲   ▲   ·   ·   ·   ·   ·   ·   · │   │ ▲   ▲   ·   ·   ·   ·   ·   ·   · │
    │                                   │   │                                   │
    │ ·   ▲   ·   ·   ·   ·   ·   ·   · │   │ ·   ▲   ·   ·   ·   ·   ·   ·   · │
    │     ╎                             │   │     ╎                             │
    │ ·   ▲   ·   ·   ▲╌╌╌▲   ·   ·   · │   │ ·   ▲   ·   ·   ▲╌╌╌▲   ·   ·   · │
    │                                   │   │                                   │
    │ ·   ·   ·   ·   ·   ·   ▲╌╌╌▲   · │   │ ·   ·   ·   ·   ·   ·   ▲╌╌╌▲   · │
    │                                   │   │                                   │
    │ ▲╌╌╌▲   ·   ▲═══▲   ·   ·   ·   · │   │ ▲╌╌╌▲   ·   ▲═══▲   ·   ·   ·   · │
    │             ┃   ┃                 │   │             ┃   ┃                 │
    │ ·   ·   ·   ▲═══▲   ·   ·   ·   · │   │ ·   ·   ·   ▲═══▲   ·   ·   ·   · │
    │                                   │   │                                   │
    ╌╌▲   ·   ·   ·   ·   ·   ·   ·   ▲╌╌   ╌╌▲   ·   ·   ·   ·   ·   ·   ·   ▲╌╌
    ┼───────────────────────────────────┼   ┼───────────────────────────────────┼
    Perfect: no repair is shorter than yours.

    Saturday, 9×9, 10% moles
    You: safe, 14 flips                     Decoder: safe, 12 flips
    ┼─────────────────────╎─────────────┼   ┼─────────────────────╎─────────────┼
    │ ·   ·   ·   ▲   ·   ▲   ·   ·   · │   │ ·   ·   ·   ▲   ·   ▲   ·   ·   · │
    │             ╎                     │   │             ╎                     │
    ━━━━━━▲═══╗   ▲   ·   ·   ·   ·   ┏━━   │ ·   ▲═══╗   ▲   ·   ·   ·   ·   · │
    │         ║                       ┃ │   │     ┃   ║                         │
    ══▲━━━▲═══╝   ·   ·   ·   ·   ·   ▲══   ╌╌▲   ▲═══╝   ·   ·   ·   ·   ·   ▲╌╌
    │                                   │   │                                   │
    │ ·   ·   ▲╌╌╌▲   ·   ·   ·   ·   · │   │ ·   ·   ▲╌╌╌▲   ·   ·   ·   ·   · │
    │                                   │   │                                   │
    │ ·   ·   ·   ·   ·   ·   ·   ▲╌╌╌▲ │   │ ·   ·   ·   ·   ·   ·   ·   ▲╌╌╌▲ │
    │                                   │   │                                   │
    │ ·   ·   ·   ·   ·   ·   ▲╌╌╌·╌╌╌▲ │   │ ·   ·   ·   ·   ·   ·   ▲╌╌╌·╌╌╌▲ │
    │                                   │   │                                   │
    │ ·   ▲╌╌╌▲   ·   ·   ·   ·   ·   · │   │ ·   ▲╌╌╌▲   ·   ·   ·   ·   ·   · │
    │                                   │   │                                   │
    │ ·   ·   ╔═══▲   ·   ·   ·   ▲╌╌╌▲ │   │ ·   ·   ╔═══▲   ·   ·   ·   ▲╌╌╌▲ │
    │         ║   ┃                     │   │         ║   ┃                     │
    │ ·   ·   ▲━━━┛   ·   ▲   ·   ·   · │   │ ·   ·   ▲━━━┛   ·   ▲   ·   ·   · │
    ┼─────────────────────╎─────────────┼   ┼─────────────────────╎─────────────┼
    Safe, but 12 flips would have done.

    Sunday, 9×9, 12% moles
    You: north-south loop, 21 flips         Decoder: north-south loop, 21 flips
    ┼─────────────────────────────────█─┼   ┼─────────────────────█─────────────┼
    │ ·   ·   ·   ·   ·   ·   ▲████████ │   │ ·   ·   ·   ·   ·   ████▲   ·   · │
    │                         █         │   │                         █         │
    ███   ·   ╔═══▲   ·   ·   ███████████   ███   ·   ╔═══▲   ·   ·   ███████████
    │ █       ║   ┃                     │   │ █       ║   ┃                     │
    │ █   ·   ▲━━━┛   ·   ▲   ·   ·   · │   │ █   ·   ▲━━━┛   ·   ▲   ·   ·   · │
    │ █                   ╎             │   │ █                   ╎             │
    ██▲   ·   ·   ·   ·   ▲   ·   ▲╌╌╌███   ██▲   ·   ·   ·   ·   ▲   ·   ▲╌╌╌███
    │                                 █ │   │                                 █ │
    │ ·   ▲╌╌╌▲   ·   ▲   ▲   ▲   █████ │   │ ·   ▲╌╌╌▲   ·   ▲   ▲   ▲   █████ │
    │                 ╎   ╎   ╎   █     │   │                 ╎   ╎   ╎   █     │
    │ ·   ·   ·   ·   ▲   ▲███▲████   · │   │ ·   ·   ·   ·   ▲   ▲███▲████   · │
    │                     █             │   │                     █             │
    │ ▲╌╌╌▲   ▲╌╌╌·   ▲╌╌╌▲███▲███████▲ │   │ ▲╌╌╌▲   ▲═══╗   ▲╌╌╌▲╌╌╌▲   ·   ▲ │
    │             ╎                   █ │   │         ┃   ║       █           ╎ │
    │ ·   ▲╌╌╌▲   ▲   ·   ▲   ·   ▲███▲ │   │ ·   ▲╌╌╌▲━━━▲   ·   ▲   ·   ▲━━━▲ │
    │                     ╎       █     │   │                     █       ║   ┃ │
    │ ·   ·   ·   ·   ·   ▲   ·   ████▲ │   │ ·   ·   ·   ·   ·   ▲   ·   ╚═══▲ │
    ┼─────────────────────────────────█─┼   ┼─────────────────────█─────────────┼
    Bad luck: a shortest repair, of 20 flips, loses too.

              You                               Decoder
    Monday      3  safe, 6 flips                  4  safe, 4 flips
    Tuesday     3  safe, 3 flips                  3  safe, 3 flips
    Wednesday   3  safe, 8 flips                  4  safe, 6 flips
    Thursday    0  north-south loop, 13 flips     4  safe, 8 flips
    Friday      3  safe, 10 flips                 3  safe, 10 flips
    Saturday    3  safe, 14 flips                 4  safe, 12 flips
    Sunday      0  north-south loop, 21 flips     0  north-south loop, 21 flips
    Total      15                                22
    Lost days: 1 avoidable, 1 bad luck

    The decoder wins the week.
    """
  expect_output(
    "replay --seed 3 sklljjsjlkkslllshhkeesllljjsjlksjeesjllksjlksklkkkslkkksllkshjjeehjsjlkksjhhhslhkkslkkksjlljjslkhkkksllljjjeesjjjjjslhjjshlljjsjjsjlljjsjlkkkslhjjsjllkkslkkkksleehhhjjsljjjjslkkkslkkksjllkskllkkkkslhjjjslllljslklllkksllllkkkkshhjeelllkkkslkkslhjjjslllkkksjjslkkkksjjsjjjsjlkkkksjljjsllkkkkshhllllkslkhkkkksljlllksllhhjjjsllkee",
    expected,
  )
}
