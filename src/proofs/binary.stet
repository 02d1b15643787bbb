// Lemmas about the table of links.
part of binary

proof fn table_grows(items: [Item], item: Item, width: Width, before: Links, after: Links) {
  require is_table_of(items, width, before), before.starts.last() == before.all.size
  require after.starts == before.starts + [after.all.size]
  require adds_links(before.all, after.all, item.code(), width, item.code().size)
  claim is_table_of(items + [item], width, after)

  unfold is_table_of(items, width, before)
  unfold is_table_of(items + [item], width, after)
  prove every id in 0..items.size {
    after.all[after.starts[id]..after.starts[id + 1]]
      == before.all[before.starts[id]..before.starts[id + 1]]
  }
}

proof fn table_is_complete(items: [Item], width: Width, links: Links) {
  require is_table_of(items, width, links)
  claim is_complete(items, width, links)

  unfold is_table_of(items, width, links)
  unfold is_complete(items, width, links)
  prove every from, item in items {
    every to: Int {
      links.names(from, to) == plain.mentions(item.code(), width, to)
    }
  } by {
    row_is_complete(item.code(), width, links, from, to)
  }
}

proof fn row_is_complete(code: [u8], width: Width, links: Links, from: Int, to: Int) {
  require 0 <= from < links.starts.size - 1,
    links.starts[from] <= links.starts[from + 1] <= links.all.size
  require are_links_of(
    code,
    width,
    links.all[links.starts[from]..links.starts[from + 1]],
    code.size,
  )
  claim links.names(from, to) == plain.mentions(code, width, to)

  row = links.all[links.starts[from]..links.starts[from + 1]]
  unfold are_links_of(code, width, row, code.size)
  prove links.names(from, to) == any link in row { link.target == to }
}
