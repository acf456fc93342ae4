import ./legs { Corner }

type Small = Int where -4 <= it <= 4

// The corners are ten units apart, so that few of them are close enough to a leg to touch it.
fn corner(x: Small, y: Small) -> Corner { Corner { x: 10 * x, y: 10 * y, is_here: false } }

test "halving the strands finds just what trying every pair does" (
  ends: [(Small, Small, Small, Small); 30],
  shrink: Small,
) {
  var strands = List<Strand>()
  for ring, (x, y, across, up) in ends {
    // They're often short, so that some cross nothing.
    divisor = shrink.abs() + 1
    to = corner((x + across / divisor).clamp(-4, 4), (y + up / divisor).clamp(-4, 4))
    strands.push(Strand(Leg { from: corner(x, y), to }, ring / 2, ring))
  }

  var crossed = Set<RingId>()
  add_crossing(strands, strands, false, edit crossed)
  expected = strands.filter(strand => {
    strands.any(other => other.pass != strand.pass and strand.leg.crosses(other.leg))
  })

  expect crossed == Set.of(expected.map(strand => strand.ring))
  if not crossed.is_empty() {
    expect may_be_tangled(strands.map(strand => strand.leg), Point { x: 0, y: 0 })
  }
}
