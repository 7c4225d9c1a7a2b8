// What every step in finding a tissue's notes on its voxels has in common (src/voxel_notes.stet).

import parallel
import ./factors { Magnets, TissueFactors }
import ./field { Spot }
import ./jobs { wanted_jobs }
import ./layout { Group }
import ./plan { Plan }
import ./rows { lanes }
import ./sequence { Sequence }
import ./tissue { Tissue }
import ./voxel { Grid }
import ./winding { Memory, Orders }

// All that's known of one tissue in one sequence, before any voxel is looked at.
pub type Judge {
  pub readonly plan: read Plan,
  pub readonly tissues: TissueFactors,
  pub readonly memory: Memory,
  pub readonly orders: Orders,
  pub readonly tolerance: F64,
  group: Group,
} where tissues.shape == plan.shape and group.width == 1

pub fn Judge.new(sequence: Sequence, plan: Plan, tissue: Tissue, tolerance: F64) -> Judge {
  claim identical(result.plan, plan)

  (group, memory) = (Group([tissue], 1), Memory([tissue]))
  tissues = TissueFactors(plan, group.rates)
  Judge { plan, tissues, memory, orders: Orders(sequence, memory), tolerance, group }
}

// Fewer aren't worth a job of their own.
const min_rows_per_job = 256

// Shares the rows of one voxel's magnets out among jobs, and returns their results in order. The
// magnets' weights add up to 1, whatever the spot's is.
pub fn Judge.share_out<T: Owned>(self, spot: Spot, grid: Grid, job: fn(VoxelRows) -> T) -> List<T> {
  spots = [Spot { ..spot, weight: 1.0 }]
  rows = grid.batch_count(spots, lanes)
  per_job = max(rows.ceil_div(wanted_jobs), min_rows_per_job)
  parallel.filled_by(rows.ceil_div(per_job), index => {
    first = index * per_job
    job(VoxelRows { group: @group, spots, grid, first, count: min(per_job, rows - first) })
  })
}

// One job's rows. They're made one at a time, since a voxel may have millions of magnets.
pub type VoxelRows {
  group: read Group,
  spots: [Spot; 1],
  grid: Grid,
  first: Size,
  pub readonly count: Size,
} where group.width == 1 and first + count <= grid.batch_count(spots, lanes)

pub fn VoxelRows.magnets(self, row: Size) -> Magnets {
  require row < @count

  @group.magnets(@grid.batch(@spots, @first + row, lanes))
}
