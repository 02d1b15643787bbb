// Lets a proof follow a number of bytes from items to groups, and from groups to merged groups.

// Adds up the sizes at the positions that are picked.
pub spec fn total(sizes: [Int], picks: fn(Int) -> Bool) -> Int {
  range_list(0, sizes.size).sum(at => if picks(at) { sizes[at] } else { 0 })
}

// Whether each size is in one bucket, and `subtotals` has the total for each bucket.
pub spec fn adds_up(sizes: [Int], bucket_of: [u32], subtotals: [Int]) -> Bool {
  opaque

  bucket_of.size == sizes.size
    and (every bucket in bucket_of { bucket < subtotals.size })
    and every bucket, subtotal in subtotals {
      subtotal == total(sizes, at => bucket_of[at] == bucket)
    }
}

pub proof fn within_subtotal(sizes: [Int], bucket_of: [u32], subtotals: [Int]) {
  require adds_up(sizes, bucket_of, subtotals), every size in sizes { size >= 0 }
  claim bucket_of.size == sizes.size
  claim every at, bucket in bucket_of { bucket < subtotals.size and sizes[at] <= subtotals[bucket] }
}

// Picking some buckets gives the same total as picking what's in them.
pub proof fn regroup(
  sizes: [Int],
  bucket_of: [u32],
  subtotals: [Int],
  picks: fn(Int) -> Bool,
  picks_size: fn(Int) -> Bool,
) {
  require adds_up(sizes, bucket_of, subtotals)
  require every at, bucket in bucket_of { picks_size(at) == picks(bucket) }
  claim total(subtotals, picks) == total(sizes, picks_size)

  prove total(subtotals, picks) == range_list(0, subtotals.size).sum(bucket => {
    if picks(bucket) { share(sizes, bucket_of, sizes.size, bucket) } else { 0 }
  }) by {
    unfold adds_up(sizes, bucket_of, subtotals)
  }

  regroup_first(sizes, bucket_of, subtotals.size, picks, sizes.size)
}

// How much of the first `count` sizes is in the bucket.
spec fn share(sizes: [Int], bucket_of: [u32], count: Int, bucket: Int) -> Int {
  require 0 <= count <= sizes.size == bucket_of.size

  range_list(0, count).sum(at => if bucket_of[at] == bucket { sizes[at] } else { 0 })
}

proof fn regroup_first(
  sizes: [Int],
  bucket_of: [u32],
  buckets: Int,
  picks: fn(Int) -> Bool,
  count: Int,
) {
  require 0 <= count <= sizes.size == bucket_of.size, every bucket in bucket_of { bucket < buckets }
  claim range_list(0, buckets)
      .sum(bucket => if picks(bucket) { share(sizes, bucket_of, count, bucket) } else { 0 })
    == range_list(0, count).sum(at => if picks(bucket_of[at]) { sizes[at] } else { 0 })

  if count > 0 {
    regroup_first(sizes, bucket_of, buckets, picks, count - 1)
    sum_differs_at(
      range_list(0, buckets),
      bucket_of[count - 1],
      bucket => if picks(bucket) { share(sizes, bucket_of, count, bucket) } else { 0 },
      bucket => if picks(bucket) { share(sizes, bucket_of, count - 1, bucket) } else { 0 },
    )
  }
}
