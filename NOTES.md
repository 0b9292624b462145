# Notes

## Open questions about the spec
- **Is padding one number, or one for each item?** It's taken as one number for the whole packing: the least gap between two items. An item that needs more can give a larger size, but then that margin counts at a bin's edge too, and its `rect` includes it. The alternative is a padding in each `Shape`.
- **Does padding apply at a bin's edge?** The spec asks for it "between them", so an item may touch the edge.
- **Is a batch all or nothing?** No. Each item counts as its own addition, so those that fit are placed and the rest are reported.
- **Can an item with no width or height be placed?** No. It's reported as unplaced, and so is one with a negative side.
- **Should letting items turn ever fit fewer of them?** It can, since each item takes its own closest fit. An A4 sheet holds 4 cards of 105 by 148 upright but 3 if they may turn, and 24 or 22 labels of 70 by 37. With one size to a sheet, and sides from 20 to 140, that happens for 13% of sizes. A batch could be tried both ways and the better kept, but that would take twice as long and move existing packings (rule 8).
- **Do runs of tens of thousands of bins have to be fast?** Every item looks at every open bin, so 400,000 labels of one size on 57,000 sheets take 2 minutes. The packer could remember which bins were too full for the last size. That would move nothing, but it's more state to keep, and wouldn't help with mixed sizes.
- **Is there a limit on how far free space may fragment?** None is set. 8,000 hairline strips, added shortest first, leave 137,000 free rectangles and take 6 s. Dropping some would be faster, but then `:no_room` might not be true.

## Rules that must always hold
1. No two items in a bin overlap, or are closer than the padding.
2. No item overhangs its bin, and no bin is larger than its limit, or beyond the number allowed.
3. Every item that I offer is placed exactly once, or handed back with the true reason.
4. An item gets exactly its own size, and is turned only if I said that it may be.
5. Nothing that's placed ever moves, whatever is added and however its bin grows.
6. An addition that fails leaves the packing as it was.
7. The same items, offered in the same way, give the same packing.
8. Each item goes where README.md's "How it chooses" says, so a new version moves none of my sprites unless that section changes.

## Other rules
- All of a packer's bins have the same starting size and limit. Growth comes only from adding an item.
- A bin is opened only for an item that goes in it, so a packer with no items has no bins.
- A bin lists its items in the order that they were placed. A batch hands back its unplaced items in the order that it tried them, largest first.
- An item that's larger than a bin can be is reported as `:too_large`, even if the bins are also full.
- A square item is never turned.
