// Settings that make no sense stop the caller, and never reach a packer.

import rectpack { Extent, Options, Sizing }
import sim
import tasks

fn panics(call: concurrent fn() -> Bool) -> Bool {
  sim.allow_panics(2)
  _ = tasks.isolated(() => call()) catch _ { return true }
  false
}

test "a bin's sides are at least 1" {
  (width, height) = (each(-1, 0, 1), each(-1, 0, 1))
  expect panics(() => rectpack.fixed(width, height).limit.width > 0) == (width < 1 or height < 1)
}

test "a bin can't start beyond its limit" {
  start = Extent { width: each(7, 8, 9), height: each(3, 4, 5) }
  limit = Extent { width: 8, height: 4 }
  is_beyond = start.width == 9 or start.height == 5
  expect panics(() => rectpack.growing(start, limit).start == start) == is_beyond
  expect panics(() => Sizing { start, limit }.start == start) == is_beyond
}

test "the padding and the number of bins can't be negative" {
  number = each(-1, 0, 1)
  expect panics(() => Options { padding: number }.padding == number) == (number < 0)
  expect panics(() => Options { max_bins: number }.max_bins == number) == (number < 0)
}
