# Reviews

## 2027-01-06, at 9d17235
**No bug found.**

### What I tried
All of it was from other projects that add the package, with released or optimized builds.
- **Answers.** 3,000 generated jobs, each of five batches in named ways or the best way, with swaps between them. A separate model, written in Python from README.md's rules, agreed on every position, bin size, winning way and refusal. The jobs had many ties, empty batches, both kinds of growth and `max_bins` from 0. A quarter had sides and padding at or near Int's limits.
- **Item types.** Indexes into a list that `shape_of` holds, pictures of up to 400 KB with a NaN field, Text, a recursive type, and packers packed in a packer. Each released and ran, and large items caused no slowdown. A caller with `must not panic` released too.
- **Times.** 22 kinds of job on sheets, rolls and atlases, at 2,500 and 10,000 items, added singly, as a plain batch and in the best way. None grew much faster than the square of its size. I ran a few at 50,000 and 100,000.
- **What's called proved.** In a scratch copy, I made the best way's trials ignore `max_bins`, and then ignore the items already placed. `stet prove` passed both times, and the tests caught both. So the best way's being unbeaten is only tested, for every type of item. README.md called it proved for items that are their own shapes.

### For the owner to decide
These follow the rules as they're written, but could hurt a user.
1. **The best way can take 180 times as long as a plain batch.** Offer 50,000 cards of 105 by 148 that may turn, on A4 sheets (210 by 297) with padding 2. `add_all` takes 0.7 s. `add_all_best` takes 119 s, and comes to the same 25,000 sheets. 20,000 cards take 18 s. You've settled that tens of thousands of bins needn't be fast, but README.md's "10 to 30 times" and "100,000 take up to 20 s" wouldn't prepare a shop for this. A plain batch of 100,000 such cards that may not turn takes 53 s.
2. **The best way can leave out far more items than adding them singly.** It ranks by the fewest unplaced, yet all sixteen ways go largest first. With one bin of 10 by 10, a 10 by 10 item and a hundred of 1 by 1, it leaves out 100, where 1 would do. Of 10,000 sprites with random sides up to 512, on one page of 16,384 by 16,384, it left out 6,280. Calling `add` on each, unsorted, left out 5,070. Should there be an order that goes smallest first?
3. **A turned item's spot is closed to every item that may not turn.** Four cards of 148 by 105 that may turn go on an A4 sheet by the best way, and the first lies turned, in a rectangle of 105 by 148 at 0,0. Swap in a card there that may not turn. If it's 148 by 105, it's refused as `:may_not_turn`, which is the open question in NOTES.md. If it's 105 by 148, it would fill the rectangle exactly, but it's refused as `:different_size`, as the ticket asks.
