// The inner steps of adding one item, and of a batch.

part of rectpack

// Adds an item, lying as it's held. So a refusal's reason is only about that way up.
fn Packer.add_held(edit self, take item: Item, hold: Hold) -> Outcome<Item> {
  spec lying = as_held(old @shape_of(item), hold)
  claim accounts_for_item(old @bins, @bins, old item, result)
  claim is_as_chosen(old @bins, @bins, lying, result, @sizing, @options)

  // `offer_each` needs this for its last claim.
  claim if must_refuse(lying, old @bins, @sizing.limit, @options) {
    result is :unplaced(_) and identical(self, old self)
  }

  piece = held(@shape_of(item), hold)
  prove piece == lying
  if piece.width < 1 or piece.height < 1 { return :unplaced(Unplaced { item, reason: :no_area }) }
  for index in 0..@bins.size {
    position = bins.find_room(@bins[index], piece) else continue
    spot = spot_at(index, position)
    prove is_spot_for(spot, lying, @bins, @sizing, @options)
    bins.place(edit @bins[index], item, spot.rect, spot.is_turned)
    prove only_gained(old @bins, @bins, old item, spot)
    return :placed(spot)
  }

  var bin = bins.empty<Item>(@sizing, @options.padding)
  position = bins.find_room(bin, piece) else {
    // If the item were small enough, the empty bin's corner would have taken it.
    spec extent = Extent { width: piece.width, height: piece.height }
    prove not bins.is_position_for(bin, Rect.at(0, 0, extent), piece)
    prove not bins.is_position_for(bin, Rect.at(0, 0, extent.turned()), piece)
    return :unplaced(Unplaced { item, reason: :too_large })
  }

  if @options.max_bins is some(most) and @bins.size >= most {
    return :unplaced(Unplaced { item, reason: :no_room })
  }

  spot = spot_at(@bins.size, position)
  prove is_spot_for(spot, lying, @bins, @sizing, @options)
  bins.place(edit bin, item, spot.rect, spot.is_turned)
  @bins.push(bin)
  prove only_gained(old @bins, @bins, old item, spot)
  :placed(spot)
}

fn spot_at(bin: Size, position: bins.Position) -> Spot {
  Spot { bin, rect: position.rect, is_turned: position.is_turned() }
}

// One pass of a batch. It returns the items that were refused, in order.
internal fn Packer.offer_each(
  edit self,
  take items: List<Item>,
  hold: Hold,
) -> List<Unplaced<Item>> {
  claim accounts_for_batch(old @bins, @bins, old items, result)
  claim if hold is :free {
    have_true_reasons(result, Sizer { shape_of: @shape_of }, @bins, @sizing, @options)
  }

  claim result.size <= (old items).size

  // A free pass changes nothing if it has to refuse every item. `way_is_two_passes` in
  // proved.stet needs this to show that `add_all_by` can skip the pass after a free one.
  spec must_refuse_all = hold is :free
    and old (every item in items {
      if @shape_of(item) returns shape {
        must_refuse(as_held(shape, :free), @bins, @sizing.limit, @options)
      }
    })

  claim if must_refuse_all {
    identical(self, old self)
      and result.size == (old items).size
      and every i, left in result { identical(left.item, (old items)[i]) }
  }

  var left_over = List<Unplaced<Item>>()
  spec batch = items
  for at, item in take items {
    // Each item so far has been placed or refused.
    invariant every other: Item {
      times_placed(@bins, other) + left_over.count(left => identical(left.item, other))
        == times_placed(old @bins, other) + batch[..at].count_of(other)
    }

    invariant if hold is :free {
      have_true_reasons(left_over, Sizer { shape_of: @shape_of }, @bins, @sizing, @options)
    }

    invariant if must_refuse_all {
      identical(self, old self)
        and left_over.size == at
        and every i, left in left_over { identical(left.item, batch[i]) }
    }

    if take @add_held(item, hold) is :unplaced(unplaced) { left_over.push(unplaced) }
  }

  left_over
}

internal fn items_of<Item: Owned>(take refused: List<Unplaced<Item>>) -> List<Item> {
  claim identical(result, (old refused).map(unplaced => unplaced.item))
  claim every item: Item {
    result.count_of(item) == (old refused).count(left => identical(left.item, item))
  }

  var items = List<Item>()
  for unplaced in take refused { items.push(unplaced.item) }
  items
}
