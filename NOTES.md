# Notes

## Open questions about the spec
None.

## Rules that must always hold
1. No two items in a bin overlap, or are closer than the padding.
2. No item overhangs its bin, and no bin is larger than its limit, or beyond the number allowed.
3. Every item that I offer is placed exactly once, or handed back with the true reason. A placed item only leaves if I swap it out.
4. An item gets exactly its own size, and is turned only if I said that it may be.
5. Nothing that's placed ever moves, whatever is added and however its bin grows.
6. An addition that fails leaves the packing as it was.
7. The same items, offered in the same way, give the same packing.
8. Each item goes where README.md's "How it chooses" says, so a new version moves none of my sprites unless that section changes.
9. By README.md's ranking, the best way is never worse than a plain batch, or than any way that I could name.
10. With the best way, letting items turn never ranks worse than the same batch with none allowed to turn.
11. The best way leaves exactly the packing and the unplaced items that naming it would have. The ways that lost leave no trace.
12. Naming "longer side, free" gives exactly a plain batch.
13. Every swap hands back exactly one item: the old one if it was made, and the new one if it wasn't. A swap that isn't made changes nothing.
14. A swap changes no rectangle, no bin's size and no other item. Later additions go exactly where they would have gone without it.
15. A size function that may stop on some items doesn't keep my program from being released. If an item breaks that function's own check, the program stops there.

Rules 1 to 8 hold for every call that adds items, and rules 1 to 7 for a swap too. They hold for every item that my size function gives a size.

## Other rules
- All of a packer's bins have the same starting size and limit. Growth comes only from adding an item.
- A bin is opened only for an item that goes in it, so a packer with no items has no bins.
- A bin lists its items in the order that they were placed, and one that's swapped in has the old one's place. A batch hands back its unplaced items in the order that it tried them, largest first by its way's order.
- An item that's larger than a bin can be is reported as `:too_large`, even if the bins are also full.
- A square item is never turned.
- A hold gives way only when the item is refused. While another bin is allowed, an item that fits one as it's held opens it, even if it could have turned to fit an open bin.
- A swap at a corner where there's no item doesn't ask for the new item's size, so it's refused even if that item has none.
- A way applies to its own batch alone. The packer doesn't remember it.
- An empty batch changes nothing, and its best way is "longer side, free".
