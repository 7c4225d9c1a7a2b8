// Why a dictionary's pens end where its curves do.

part of dictionary

// Whether there's a pen for each group, of which the first `moved` are at `next` and the rest at
// `at`.
spec fn are_between(
  pens: [Pen],
  tissue_count: Int,
  length: Int,
  at: Int,
  moved: Int,
  next: Int,
) -> Bool {
  pens.size == (tissue_count + lanes - 1) / lanes and every group, pen in pens {
    pen.curve_count == min(lanes, tissue_count - group * lanes)
      and pen.length == length
      and pen.at == if group < moved { next } else { at }
  }
}

spec fn are_at(pens: [Pen], tissue_count: Int, length: Int, at: Int) -> Bool {
  are_between(pens, tissue_count, length, at, 0, at)
}

proof fn chunks_add_up(stretches: [List<Stretch>], steps: [Step], count: Int) {
  require 0 <= count <= stretches.size
  require every index, list in stretches {
    index * max_stretch < steps.size
      and samples_along(list)
        == samples_in(steps[index * max_stretch..min((index + 1) * max_stretch, steps.size)])
  }

  claim stretches[..count].sum(list => samples_along(list))
    == samples_in(steps[..min(count * max_stretch, steps.size)])
  decreases count

  if count > 0 { chunks_add_up(stretches, steps, count - 1) }
}

proof fn stays_within(stretches: [List<Stretch>], list: Int, stretch: Int) {
  require 0 <= list < stretches.size, 0 <= stretch < stretches[list].size
  claim stretches[..list].sum(it => samples_along(it))
      + samples_along(stretches[list][..stretch])
      + samples_in(stretches[list][stretch].steps)
    <= stretches.sum(it => samples_along(it))
}

proof fn job_has_whole_curves(start: Int, per_job: Int, length: Int, tissue_count: Int) {
  require per_job > 0,
    length > 0,
    0 <= start < tissue_count * length,
    start % (per_job * length) == 0
  claim start / length < tissue_count
  claim min(per_job * length, tissue_count * length - start)
    == min(per_job, tissue_count - start / length) * length
}
