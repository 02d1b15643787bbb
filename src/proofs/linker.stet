// Why patching links in place leaves every other instruction as it was, and why ids differ.
part of linker

// Whether the links before `end` have been rewritten, and no other byte has changed.
spec fn is_patched(
  before: [u8],
  after: [u8],
  width: Width,
  new_id: [ItemId],
  ids: IdRange,
  end: Int,
) -> Bool {
  opaque

  after.size == before.size
    and (every at in 0..before.size {
      start = start_of(before, at, width)
      (start < end and is_link(before, start, width)) or after[at] == before[at]
    })
    and every at in 0..end {
      if is_link(before, at, width) { is_same_instruction(before, after, at, width, new_id, ids) }
    }
}

proof fn one_more_patch(
  original: [u8],
  before: [u8],
  after: [u8],
  width: Width,
  new_id: [ItemId],
  ids: IdRange,
  site: Int,
  end: Int,
) {
  require is_patched(original, before, width, new_id, ids, site), after.size == before.size
  require is_link(original, site, width),
    site < end,
    every at in site + 1..end { not is_link(original, at, width) }
  require every at in 0..after.size { site <= at <= site + width or after[at] == before[at] }
  require is_same_instruction(original, after, site, width, new_id, ids)
  claim is_patched(original, after, width, new_id, ids, end)

  prove every at in 0..site {
    if is_link(original, at, width) { is_same_instruction(original, after, at, width, new_id, ids) }
  } by {
    plain.spans(original, at, width)
    prove plain.fixed_at(after, at + 1, width) == plain.fixed_at(before, at + 1, width)
  }
}

proof fn patches_relink(before: [u8], after: [u8], width: Width, new_id: [ItemId], ids: IdRange) {
  require is_patched(before, after, width, new_id, ids, before.size)
  require binary.is_sound(before, width, new_id.size, is_chunk: false)
  claim is_relinked(before, after, width, new_id, ids)

  prove every at in 0..before.size {
    if is_start(before, at, width) {
      size_at(after, at, width) == size_at(before, at, width)
        and is_whole(after, at, width)
        and is_same_instruction(before, after, at, width, new_id, ids)
    }
  } by {
    keeps_instruction(before, after, width, new_id, ids, at)
  }

  prove every at in 0..before.size {
    start_of(after, at, width) == start_of(before, at, width)
  } by {
    same_starts(before, after, width, at)
  }
}

proof fn keeps_instruction(
  before: [u8],
  after: [u8],
  width: Width,
  new_id: [ItemId],
  ids: IdRange,
  at: Int,
) {
  require is_patched(before, after, width, new_id, ids, before.size)
  require binary.is_sound(before, width, new_id.size, is_chunk: false), is_start(before, at, width)
  claim size_at(after, at, width) == size_at(before, at, width) and is_whole(after, at, width)
  claim is_same_instruction(before, after, at, width, new_id, ids)

  plain.spans(before, at, width)
  if not is_link(before, at, width) { plain.same_bytes(before, after, at, width) }
}

proof fn same_starts(before: [u8], after: [u8], width: Width, at: Int) {
  require 0 <= at < before.size
  require every start in 0..before.size {
    if is_start(before, start, width) {
      size_at(after, start, width) == size_at(before, start, width)
    }
  }

  claim start_of(after, at, width) == start_of(before, at, width)
  claim is_start(before, start_of(before, at, width), width)

  if at > 0 { same_starts(before, after, width, at - 1) }
}

proof fn ids_differ(chunks: [List<ItemId>], new_id: [ItemId]) {
  require is_division(chunks, new_id.size), is_numbered(chunks, new_id, chunks.size)
  claim every id in new_id { id < new_id.size }
  claim every late in 0..new_id.size {
    every early in 0..late { new_id[early] != new_id[late] }
  }
}
