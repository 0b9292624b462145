# Notes

## Open questions about the spec
None.

## Rules that must always hold
They hold for every call, and for every item that my size function gives a size.

1. No two items in a bin overlap, or are closer than the padding.
2. No item overhangs its bin, and no bin is larger than its limit, or beyond the number allowed.
3. Every item that I offer is placed exactly once, or handed back with the true reason. A placed item only leaves if I swap it out, and then it's handed back.
4. An item gets exactly its own size, and is turned only if I said that it may be.
5. Nothing that's placed ever moves, whatever is added and however its bin grows.
6. An addition or a swap that's refused leaves the packing as it was.
7. Each item goes where README.md's "How it chooses" says. So the same items, offered in the same way, give the same packing, and a new version moves none of my sprites unless that section changes.
8. The best way leaves exactly what naming it would have. It never ranks worse than any way that I could name, of which a plain batch is one, or than the same batch with no item allowed to turn.
9. A swap changes no rectangle, no bin's size and no other item. Later additions go exactly where they would have gone without it.
10. A size function that may stop on some items doesn't keep my program from being released. If an item breaks that function's own check, the program stops there.

## Other rules
- All of a packer's bins have the same starting size and limit.
- A bin lists its items in the order that they were placed.
- An item that's larger than a bin can be is reported as `:too_large`, even if the bins are also full.
- A swap at a corner where there's no item doesn't ask for the new item's size, so it's refused even if that item has none.
- A named way applies to its own batch alone. The packer doesn't remember it.
- An empty batch changes nothing, and its best way is "longer side, free".
