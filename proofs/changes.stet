part of changes

// Whether `ranges` has exactly the changed positions that are below `end`.
spec fn Changes.is_listed(self, since: Since, ranges: [Range], end: Int) -> Bool {
  are_tidy(ranges, end) and every at: Int { covers(ranges, at) == (at < end and @has(since, at)) }
}

// No section has a mark past the last block.
proof fn clean_past_limit(changes: Changes, index: Int) {
  require changes.is_valid() and 0 <= index < changes.sections.size

  spec base = index * section_blocks
  spec end = blocks_in(changes.limit, changes.shift) - base

  claim changes.sections[index].is_clean(:base, end, section_blocks)

  prove every block in end..section_blocks { not changes.sections[index].has(:base, block) } by {
    prove not is_marked(changes.sections, :base, base + block)
  }
}

// Cutting the positions into chunks of `section_size` gives each section its own.
pub proof fn section_bounds(changes: Changes, index: Int) {
  require changes.is_valid() and 0 <= index < changes.sections.size

  spec start = index * changes.section_size()

  claim changes.section_start(index) == start and start == (index * section_blocks) << changes.shift
  claim changes.section_start(index + 1) == min(start + changes.section_size(), changes.limit)
  claim start < changes.limit
}

// A section's next run of blocks is its next range of positions.
pub proof fn run_is_next_range(
  changes: Changes,
  index: Int,
  since: Since,
  from: Int,
  first: Int,
  end: Int,
) {
  require changes.is_valid() and 0 <= index < changes.sections.size
  require changes.sections[index].is_next_run(since, from, first, end)

  spec base = index * section_blocks
  spec offset = changes.section_start(index)

  claim changes.is_next_range(
    since,
    changes.block_start(base + from),
    changes.block_start(base + first),
    changes.block_start(base + end),
  )
  claim changes.block_start(base + end) == min(offset + (end << changes.shift), changes.limit)
  claim changes.block_start(base + end) <= changes.section_start(index + 1)
  claim if first < end {
    offset + (first << changes.shift)
      == changes.block_start(base + first)
      < changes.block_start(base + end)
  }

  prove if first < end { is_marked(changes.sections, :base, base + first) }
}
