# Notes

## Open questions about the spec
- **Is padding one number, or one for each item?** It's taken as one number for the whole packing: the least gap between two items. An item that needs more can give a larger size.
- **Does padding apply at a bin's edge?** The spec asks for it "between them", so an item may touch the edge.
- **Is a batch all or nothing?** No. Each item counts as its own addition, so those that fit are placed and the rest are reported.
- **Can an item with no width or height be placed?** No. It's reported as unplaced, and so is one with a negative side.

## Rules that must always hold
1. No two items in a bin overlap, or are closer than the padding.
2. No item overhangs its bin, and no bin is larger than its limit, or beyond the number allowed.
3. Every item that I offer is placed exactly once, or handed back with the true reason.
4. An item gets exactly its own size, and is turned only if I said that it may be.
5. Nothing that's placed ever moves, whatever is added and however its bin grows.
6. An addition that fails leaves the packing as it was.
7. The same items, offered in the same way, give the same packing.
8. Each item goes where README.md's "How it chooses" says, so a new version moves none of my sprites unless that section changes.

## Other rules
- All of a packer's bins have the same starting size and limit. Growth comes only from adding an item.
- A bin is opened only for an item that goes in it, so a packer with no items has no bins.
- A bin lists its items in the order that they were placed. A batch hands back its unplaced items in the order that it tried them, largest first.
- An item that's larger than a bin can be is reported as `:too_large`, even if the bins are also full.
- A square item is never turned.
