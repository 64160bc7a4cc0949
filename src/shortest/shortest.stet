// The shortest repair, which is told only where the hills are.
//
// Nothing is proved about the search for it. Instead, a proved test decides on every call that the
// repair clears the hills and that none is shorter.
import ../garden/torus { Spot, Torus }
import ../garden/tunnels { Tunnels }
import ./moats { is_shortest }
import ./pairing

// Returns a repair that clears the hills in the fewest flips. It keeps nothing between calls, so
// the same hills always get the same one.
pub fn repair(torus: Torus, hills: [Spot]) -> Tunnels uses nothing {
  require torus.can_have_hills(hills)
  claim result.torus == torus and is_shortest(result)
  claim every spot in 0..torus.spot_count() { result.has_hill(spot) == hills.has(spot) }

  proposal = pairing.propose(torus, hills)
  found = proposal.repair
  if found.torus != torus or found.hills() != hills { panic("the shortest repair left a molehill") }
  if not moats.show_to_be_shortest(proposal.moats, found) {
    panic("the moats don't show that the repair is a shortest")
  }

  found
}
