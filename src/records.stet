// How a file's bytes divide into records, stated plainly for the claims. None of this is built.
import leb128

// The size of the kind and the size field at the start of these bytes.
pub spec fn head_size(bytes: [u8]) -> Int {
  claim 0 <= result <= bytes.size

  if bytes.is_empty() { 0 } else { 1 + leb128.end(bytes[1..], 0) }
}

// The size of the record at the start of these bytes, or 0 if it has no head.
pub spec fn first_size(bytes: [u8]) -> Int {
  if head_size(bytes) < 2 { 0 } else { head_size(bytes) + leb128.first(bytes[1..]) }
}

pub spec fn is_record(bytes: [u8]) -> Bool { 0 < first_size(bytes) == bytes.size }

pub spec fn body_of(record: [u8]) -> [u8] { record[head_size(record)..] }

// The records that these bytes have, one after another.
pub spec fn all_in(bytes: [u8]) -> List<List<u8>> {
  opaque

  decreases bytes.size

  size = first_size(bytes)
  if 0 < size <= bytes.size { [bytes[..size]] + all_in(bytes[size..]) } else { [] }
}

pub spec fn joined(records: [List<u8>]) -> [u8] { records.flat_map(record => record) }

pub proof fn read_back(records: [List<u8>]) {
  require every record in records { is_record(record) }
  claim all_in(joined(records)) == records

  if records.first() is some(first) {
    prove joined(records) == first + joined(records[1..])
    same_head(first, joined(records))
    read_back(records[1..])
  }
}

// What follows a record's head doesn't change how the head is read.
pub proof fn same_head(a: [u8], b: [u8]) {
  require 2 <= head_size(a) <= b.size, a[..head_size(a)] == b[..head_size(a)]
  claim head_size(b) == head_size(a) and first_size(b) == first_size(a)

  same_end(a[1..], b[1..], 0)
  same_value(a[1..], b[1..], head_size(a) - 1)
}

proof fn same_end(a: [u8], b: [u8], from: Int) {
  require 0 < leb128.end(a, from) <= b.size
  require every at in 0..leb128.end(a, from) { a[at] == b[at] }
  decreases 10 - from
  claim leb128.end(b, from) == leb128.end(a, from) and from < leb128.end(a, from)

  if a[from] >= 128 { same_end(a, b, from + 1) }
}

pub proof fn same_value(a: [u8], b: [u8], size: Int) {
  require 0 <= size <= min(a.size, b.size), every at in 0..size { a[at] == b[at] }
  claim leb128.value(a, size) == leb128.value(b, size)

  if size > 0 { same_value(a, b, size - 1) }
}
