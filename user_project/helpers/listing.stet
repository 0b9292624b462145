import local/rectpack { Packer }

// Prints a line for each placed item.
pub fn show<Item: Owned>(packer: Packer<Item>) {
  for index, bin in packer.bins {
    for placed in bin.placements {
      rect = placed.rect
      Console.print("bin {index}: {rect.width()} by {rect.height()} at {rect.left},{rect.top}")
    }
  }
}
