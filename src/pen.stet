// The only code that adds samples to curves. A pen goes along several tissues' curves together,
// which lie one after another. It can't move past a place without adding one value to it, can't go
// back, and can't be put down before the end. So each place gets exactly one value from each pen.

import ./numbers { Count }
import ./rows { Sample, lanes }
import ./signal { Signal, add_signals }

pub unique type Pen {
  pub readonly curve_count: Size,
  // The number of places in a curve, and the first that has yet to get its value.
  pub readonly length: Count,
  pub readonly at: Count = 0,
} where 0 < curve_count <= lanes must finish

pub fn Pen.new(curve_count: Size, length: Count) -> Pen {
  require 0 < curve_count <= lanes
  claim result.curve_count == curve_count and result.length == length and result.at == 0

  Pen { curve_count, length }
}

internal fn Pen.finish(take self) {
  proved require @at == @length

  Pen { .. } = take self
}

pub spec fn Pen.has_room(self, places: Int, curves: [Signal]) -> Bool {
  curves.size == @curve_count * @length and @at + places <= @length
}

pub spec fn Pen.has_moved(self, before: Pen, places: Int) -> Bool {
  @curve_count == before.curve_count and @length == before.length and @at == before.at + places
}

// Each curve gets its own lane of the samples.
internal inline fn Pen.add_samples(edit self, samples: [Sample], edit curves: [Signal]) {
  proved require @has_room(samples.size, curves)
  claim @has_moved(old self, samples.size)
  claim every k in 0..@curve_count {
    has_samples(curves.chunk(k, @length), (old curves).chunk(k, @length), old @at, samples, k)
  }

  claim never panics

  for k in 0..@curve_count {
    invariant identical(curves[k * @length..], (old curves)[k * @length..])

    add_lane(edit curves.chunk(k, @length), @at, samples, k)
  }

  @at += samples.size
}

inline fn add_lane(edit curve: [Signal], start: Count, samples: [Sample], k: Size) {
  require k < lanes
  claim has_samples(curve, old curve, start, samples, k)

  edit signals = curve[start..start + samples.size]
  for at, sample in samples {
    signals[at].x += sample.x[k]
    signals[at].y += sample.y[k]
  }
}

spec fn has_samples(
  curve: [Signal],
  before: [Signal],
  start: Int,
  samples: [Sample],
  k: Int,
) -> Bool {
  0 <= k < lanes and curve.size == before.size and every place, was in before {
    identical(
      curve[place],
      if samples.get(place - start) is some(it) {
        was.plus(Signal { x: it.x[k], y: it.y[k] })
      } else {
        was
      },
    )
  }
}

// `once` has a short curve for each of the curves, which gets `count` copies of it.
internal fn Pen.add_copies(edit self, once: [Signal], count: Int, edit curves: [Signal]) {
  spec size = once.size / old @curve_count

  proved require count >= 0 and once.size == size * @curve_count and @has_room(count * size, curves)
  claim @has_moved(old self, count * size)
  claim every k in 0..@curve_count {
    has_copies(
      curves.chunk(k, @length),
      (old curves).chunk(k, @length),
      old @at,
      @at,
      once.chunk(k, size),
    )
  }

  claim never panics

  heard = once.size / @curve_count
  end = @at + count * heard
  for k in 0..@curve_count {
    invariant every done in 0..k {
      has_copies(
        curves.chunk(done, @length),
        (old curves).chunk(done, @length),
        @at,
        end,
        once.chunk(done, size),
      )
    }

    invariant identical(curves[k * @length..], (old curves)[k * @length..])

    add_repeatedly(edit curves.chunk(k, @length), @at, count, once.chunk(k, heard))
  }

  @at = end
}

// As vector code, this needs no call for each copy, which may be a single signal.
simd fn add_repeatedly(edit curve: [Signal], start: Count, count: Int, once: [Signal]) {
  proved require count >= 0
  claim has_copies(curve, old curve, start, start + count * once.size, once)

  if once.is_empty() { return }
  for done in 0..count {
    add_signals(edit curve[start + done * once.size..][..once.size], once)
  }
}

spec fn has_copies(
  curve: [Signal],
  before: [Signal],
  start: Int,
  end: Int,
  once: [Signal],
) -> Bool {
  curve.size == before.size and every place, was in before {
    identical(
      curve[place],
      if start <= place < end and once.size > 0 {
        was.plus(once[(place - start) % once.size])
      } else {
        was
      },
    )
  }
}
