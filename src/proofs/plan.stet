// The ledger counts in groups. These lemmas follow its totals down to the items.
part of plan

proof fn count_is_exact(
  program: Module,
  screens: [Screen],
  grouped: Grouping,
  book: Ledger,
  host: [u32],
  plan: Plan,
  screen: Int,
) {
  require 0 <= screen < book.unused.size, identical(book.original, grouped.groups)
  require totals.adds_up(program.sizes(), grouped.of_item, sizes_of(grouped.groups))
  require totals.adds_up(sizes_of(grouped.groups), host, sizes_of(book.groups))
  require every item in 0..program.items.size {
    grouped.lists(screen, item) == needs(program.links, screens, screen, item)
      and (if grouped.lists(screen, item) { plan.is_loaded(screen, item) })
      and plan.is_loaded(screen, item)
        == serves(book.groups, holder(grouped.of_item, host, item), screen)
  }

  claim book.unused[screen] == plan.unreached_bytes(program, screens, screen)

  sizes = program.sizes()
  download_of_items(sizes, grouped, screen)
  merged_download_of_items(sizes, grouped, host, book.groups, screen)
}

// The merged group that has the item, or -1 if there's no such item.
spec fn holder(of_item: [u32], host: [u32], item: Int) -> Int {
  if of_item.get(item) is some(group) and group < host.size { host[group] } else { -1 }
}

proof fn download_of_items(sizes: [Int], grouped: Grouping, screen: Int) {
  require totals.adds_up(sizes, grouped.of_item, sizes_of(grouped.groups))
  claim ledger.download(grouped.groups, screen) == total(sizes, item => grouped.lists(screen, item))

  totals.regroup(
    sizes,
    grouped.of_item,
    sizes_of(grouped.groups),
    group => serves(grouped.groups, group, screen),
    item => grouped.lists(screen, item),
  )
}

proof fn merged_download_of_items(
  sizes: [Int],
  grouped: Grouping,
  host: [u32],
  merged: [Group],
  screen: Int,
) {
  require totals.adds_up(sizes, grouped.of_item, sizes_of(grouped.groups))
  require totals.adds_up(sizes_of(grouped.groups), host, sizes_of(merged))
  claim ledger.download(merged, screen)
    == total(sizes, item => serves(merged, holder(grouped.of_item, host, item), screen))

  totals.regroup(
    sizes_of(grouped.groups),
    host,
    sizes_of(merged),
    id => serves(merged, id, screen),
    group => 0 <= group < host.size and serves(merged, host[group], screen),
  )
  totals.regroup(
    sizes,
    grouped.of_item,
    sizes_of(grouped.groups),
    group => 0 <= group < host.size and serves(merged, host[group], screen),
    item => serves(merged, holder(grouped.of_item, host, item), screen),
  )
}

// Every record has some bytes, so a group that holds an item gets a chunk.
proof fn holders_have_bytes(program: Module, grouped: Grouping, host: [u32], merged: [Group]) {
  require totals.adds_up(program.sizes(), grouped.of_item, sizes_of(grouped.groups))
  require totals.adds_up(sizes_of(grouped.groups), host, sizes_of(merged))
  claim every group in grouped.of_item {
    group < host.size and host[group] < merged.size and merged[host[group]].bytes > 0
  }

  totals.within_subtotal(sizes_of(grouped.groups), host, sizes_of(merged))
}

proof fn first_has_no_extra(program: Module, screens: [Screen], plan: Plan) {
  require screens.size > 0, plan.unreached_bytes(program, screens, 0) == 0
  claim every item in 0..program.items.size {
    needs(program.links, screens, 0, item) == program.links.reaches(screens[0].entries, item)
      and if plan.is_loaded(0, item) { needs(program.links, screens, 0, item) }
  }
}
