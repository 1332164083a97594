// How a recycled frame catches up with the newest one. copier.stet does the copying.

part of frame

// Turns a recycled copy into a draft of the version after `newest`.
pub fn Frame.catch_up(edit self, newest: Frame<T>, item_bytes: ItemBytes) -> Transfer {
  require newest.changes.shift == @changes.shift

  spec missed = newest.since(old @version)

  claim @version == newest.version + 1 and @items().size == newest.items().size
  claim @base == if missed is :previous { newest.base } else { newest.previous }
  claim @previous == Peer { version: newest.version, room: newest.room() }
  claim @changes.shift == newest.changes.shift

  // A copy keeps at most four times the room that it needs. Otherwise it only moves if it's full.
  claim @room() <= 4 * @items().size
  claim if @items().size <= (old self).room() <= 4 * @items().size { @room() == (old self).room() }
  claim if @room() > (old self).room() { @room() >= 2 * (old self).room() }

  // What has changed since the new base is what `newest` changed, and what this copy knew of.
  claim if newest.is_finished() and (old self).is_finished() {
    every block: Int {
      was_known = @has_block(block) and (old self).records_after(@base.version, block)
      not @records(:previous, block)
        and @records(:base, block) == (newest.records(:previous, block) or was_known)
    }
  }

  claim result is not :skipped
  claim (result is :copied_whole) == costs_a_full_copy(newest.changes, missed, item_bytes)
  claim if result is :patched(count) {
    count == newest.changes.position_count(missed, 0, @items().size)
  }

  // A full copy takes every item. A patch takes those in the missed blocks, and those that the copy
  // was too short for. It takes no others, unless the copy has moved to a larger room.
  claim every at in 0..@items().size {
    is_sent =
      result is :copied_whole or newest.changes.has(missed, at) or at >= (old self).items().size
    identical(@items()[at], if is_sent { newest.items()[at] } else { (old self).items()[at] })
      or @room() > (old self).room() and identical(@items()[at], newest.items()[at])
  }

  since = newest.since(@version)
  plan = Plan.new(newest.changes, since, newest.items().size, item_bytes)
  @match_size(newest.items(), plan)

  // The new base is the third copy, which is neither this one nor `newest`.
  base = if since is :previous { newest.base } else { newest.previous }
  is_older = base.version < @version
  keep = Keep { recent: is_older, earlier: is_older and base.version == @base.version }

  spec before = @changes
  source = Source {
    items: newest.items(),
    changes: newest.changes,
    since,
    plan,
    line_items: newest.prefetcher.line_items,
  }

  transfer =
    source.send(edit @storage.range_to_edit(0, newest.items().size), edit @changes.sections, keep)
  proof all_followed(@changes, before, newest.changes, keep)
  @base = base
  @previous = Peer { version: newest.version, room: newest.room() }
  @version = newest.version + 1
  transfer
}

// Cuts a recycled copy to the size of `newest`, or adds the items that it's too short for.
inline fn Frame.match_size(edit self, newest: [T], plan: Plan) {
  if newest.size > @items().size {
    @storage.lengthen(newest, plan.is_worth_sharing)
    @changes.resize(newest.size)
  } else if newest.size < @items().size {
    @truncate(newest.size)
  }

  // Even a copy of the right size may have grown and shrunk again while it was the draft.
  if @storage.give_back_excess() { @changes.sections.shrink_to_fit() }
}
