// Looks ahead through a repeated train for many tissues at once (src/lookahead.stet). That takes up
// to 2 KB for each tissue.

part of dictionary

// A shorter train has too little work to repay setting up its rows.
const min_train_steps = 32

// Each tissue keeps a few sums for each of these spots, and a row keeps its magnets after every
// repetition.
const max_judged_spots = 32
const max_judged_points = 64

// A sequence whose only repeat is a long train, with a plan that this kernel can play.
pub type Train { plan: Plan, lookahead: Lookahead } where lookahead.shape == plan.shape
  claim are_folded(@lookahead.lead) and are_folded(@lookahead.body)

pub fn Train.of(sequence: Sequence) -> Train? {
  claim never panics except ["deep recursion", Gap.then]

  plan = Plan(sequence, folding: :all)
  lookahead = try Lookahead.of(plan)
  if lookahead.body.size < min_train_steps { return none }
  if lookahead.lead.any(it => it.phase is not none) { return none }
  if lookahead.body.any(it => it.phase is not none) { return none }
  Train { plan, lookahead }
}

// What a look ahead shows of the repetitions that each tissue needs.
internal fn Train.bounds(
  self,
  sequence: Sequence,
  tissues: [Tissue],
  spots: [Spot],
  tolerance: F64,
) -> List<Bounds> {
  proved require share_a_shift(tissues)
  claim result.size == tissues.size
  claim never panics except ["deep recursion"]

  var found = List.filled(tissues.size, Bounds { high: too_many(@lookahead.count) })
  for depth in depths {
    indexes = in_doubt(found)

    // Less than a row would waste its lanes, and all but one core.
    if indexes.size < lanes { break }

    doubtful = indexes.map(at => tissues[at])
    grid = Orders(sequence, Memory(doubtful)).opening_grid(depth, @lookahead.count)
    var slowest = List.filled(indexes.size, Bounds {})
    for sites in sites_for(@plan, sequence.length, doubtful, spots).chunks(max_judged_spots) {
      squares = @squares(doubtful, sites, grid, depth)
      for at, edit bounds in slowest {
        memory = Memory([doubtful[at]])
        for sums in squares[at / lanes] {
          here =
            @lookahead.bounds(List.filled_by(depth, it => sums[it][at % lanes]), memory, tolerance)
          bounds = bounds.joined(here)
        }
      }
    }

    for at, index in indexes { found[index] = slowest[at] }
  }

  found
}

// For one row of tissues at one spot, the squares that `Lookahead.bounds` takes.
type RowSquares = [Row; most_played]

// Has a list for each row of tissues, with an item for each site.
fn Train.squares(
  self,
  tissues: [Tissue],
  sites: [Site],
  grid: Grid,
  depth: Depth,
) -> List<List<RowSquares>> {
  require tissues.size > 0, 0 < sites.size <= max_judged_spots
  claim result.size == tissues.size.ceil_div(lanes)
  claim never panics

  var squares =
    List.filled(tissues.size.ceil_div(lanes), List.filled(sites.size, [zeros; most_played]))
  spots = sites.map(site => site.spot)
  at_once = min(points_at_once(@lookahead.lead.size + @lookahead.body.size), max_judged_points)
  for batch in 0..grid.batch_count(spots, at_once) {
    points = grid.batch(spots, batch, at_once).list()
    lead = stretches_of(@plan, @lookahead.lead, points, tissues)
    body = stretches_of(@plan, @lookahead.body, points, tissues)
    squares.parallel_chunks(1, (index, edit rows) => {
      rates = Group(tissues.chunk_up_to(index, lanes), lanes).rates
      var states = List.filled(points.size, State {}), earlier = List<List<State>>()
      carry(@plan, lead, rates, edit states)
      for _ in 0..depth {
        earlier.push(copy states)
        carry(@plan, body, rates, edit states)
      }

      for done, before in earlier {
        for at, state in states {
          add_squares(edit rows[0][at % sites.size][done], before[at], state, 1.0 / F64(grid.size))
        }
      }
    })
  }

  squares
}

simd fn add_squares(edit sums: Row, before: State, after: State, weight: F64) {
  squares = squared_distances(before, after)
  for k in 0..lanes { sums[k] += weight * squares[k] }
}

// Takes a row of tissues at each of the stretches' points through them, with no readouts.
simd fn carry(plan: Plan, stretches: [List<Stretch>], rates: Rates, edit states: [State]) {
  proved require every list in stretches {
    every it in list { it.is_for(plan.shape, states.size) }
  }

  claim never panics

  var fading = Fading {}, unused = List.filled(max_stretch, Sample {})
  for list in stretches {
    for stretch in list {
      fading.set(plan, stretch, rates)
      for point, edit state in states {
        play_stretch(stretch, point, :nothing, fading, edit state, edit unused)
      }
    }
  }
}
