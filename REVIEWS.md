# Reviews

## 2027-01-06, at 9d17235
**No bug found.**

### What I tried
All of it was from other projects that add the package, with released or optimized builds.
- **Answers.** 3,000 generated jobs, each of five batches in named ways or the best way, with swaps between them. A separate model, written in Python from README.md's rules, agreed on every position, bin size, winning way and refusal. The jobs had many ties, empty batches, both kinds of growth and `max_bins` from 0. A quarter had sides and padding at or near Int's limits.
- **Item types.** Indexes into a list that `shape_of` holds, pictures of up to 400 KB with a NaN field, Text, a recursive type, and packers packed in a packer. Each released and ran, and large items caused no slowdown. A caller with `must not panic` released too.
- **Times.** 22 kinds of job on sheets, rolls and atlases, at 2,500 and 10,000 items, added singly, as a plain batch and in the best way. None grew much faster than the square of its size. I ran a few at 50,000 and 100,000.
- **What's called proved.** In a scratch copy, I made the best way's trials ignore `max_bins`, and then ignore the items already placed. `stet prove` passed both times, and the tests caught both. So the best way's being unbeaten is only tested, for every type of item. README.md called it proved for items that are their own shapes.

### Settled by the owner
Three cases followed the rules, but could hurt a user. No behavior changes for them, and README.md now gives each.
1. The best way can take over a hundred times as long as a plain batch, on tens of thousands of sheets.
2. The best way can leave out far more items than adding the small ones first. There's to be no new order.
3. A turned item's spot is closed to every item that may not turn.

## 2027-01-06, at 95d0d5f
**One bug found,** and since fixed. It stops an importer's release. I saw no wrong packing.

### Bug: an ordinary `shape_of` can stop a user's program from being released
**Input.** A game rounds its sprites up to whole blocks, for texture compression. In a new project that adds the package, run `stet release` on this:

```stet
import local/rectpack { Packer, Shape }

data Sprite { width: Int, height: Int }

fn shape_of(s: Sprite, block: Int) -> Shape {
  Shape { width: s.width.round_up(block), height: s.height.round_up(block) }
}

fn main() {
  var atlas = Packer<Sprite>.new(shape_of(_, 4), rectpack.fixed(256, 256))
  _ = atlas.add(Sprite { width: 9, height: 9 })
  Console.print("{atlas.bins[0].placements[0].rect}")
}
```

**The right answer.** It's released, and prints a rectangle of 12 by 12 at 0,0, as it does after `stet build`. SPEC.md lets a user bring any type of item and a function for its size, and README.md puts no such limit on that function. This one is only ever given a block of 4, and the program has no claim or `must` line. The same function, stored in a small generic type of my own, releases.

**What it did.** No release was built, and `stet prove` failed too:

    release: FAILED: the claim at deps/local.rectpack/rectpack.stet:96 isn't proved.
      It couldn't prove `step > 0` (integers.stet:438).
      That's required by `Int.round_up`.

These fail as well, each on a claim of the package:
- A `shape_of` with one parameter, whose width is `s.width.ceil_div(s.frames)`.
- One that calls the user's own helper, `with_bleed(side)`, which has `require side > 0`.
- The program above with `require block > 0` in `shape_of`, or indexes as items with `require 0 <= id < sizes.size`.
- A packer whose own `shape_of` just copies two fields, if the program stores `shape_of(_, 4)` from above in some other record, and never gives it to a packer.

The program does release with `block: rectpack.Length`, or with `round_up(4)` written out, but README.md doesn't mention either. So does a `shape_of` that scales a float and has `else panic`, or looks up a key that may be missing.

### What else I tried
I looked where the first review didn't, from other projects that add the package.
- **Other callers.** Optional, Bool and empty items, a generic wrapper, copies of one packer in four tasks, and a program that only swaps all released and gave the right answers. An importer's own tests of 5,000 items ran in seconds, and `stet prove deps` passed. The compiler refused each attempt to edit a packing from outside.
- **JavaScript.** 1,000 generated jobs of batches, the best way and swaps, with sides up to about 2 × 10^18, printed the same natively and with `stet run --js`. I didn't try WebAssembly.
- **Known answers.** 2,000 sets of squares, made by quartering one of 256 by 256, each packed back into exactly that size. 2,000 A4 sheets cut into as many as 128 pieces never took more than two sheets, and 1,035 took one in the best way.
- **Changing one argument.** On those sheets, scaling everything by 7 kept every position to scale. A padding gave the same positions as making the items and the bin that much larger.
- **Times.** 160 jobs, at 2,000 and 8,000 items, including endless bins, sideways rolls, crossed strips, equal tiles, and the best way called for every ten items. The slowest took 5 s. With a `shape_of` that scans 65,536 pixels, 10,000 pictures took 1.4 s as a batch, and 3.3 s in the best way.
- **The demo.** Its SVG parses, and its 40 stickers are on their sheets and at least 3 apart.
