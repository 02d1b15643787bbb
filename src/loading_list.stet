// The file that tells a loader what to fetch for each screen.
import codec
import json { Json }
import sha256
import ./bytecode { ItemId }
import ./linker { Linked }
import ./plan { Plan }
import ./screens { Screen }

pub const file_name = "loading.json"
const chunk_suffix = ".chunk"
const hash_bytes = 8

pub data LoadingList { chunks: List<ChunkFile>, screens: List<ScreenLoad> }
pub data ChunkFile { file: Text, bytes: Size }

pub data ScreenLoad {
  name: Text,
  entries: List<ItemId>,
  chunks: List<Size>,         // positions in the list's `chunks`, starting with the first download
  download_bytes: Int,        // the size of those files
  unused_bytes: Size,         // how much of that is there only because chunks were merged
  leads_to: List<Size> = [],  // positions in `screens`. Older lists don't have it
}

LoadingList is Json

pub fn make(screens: [Screen], layout: Plan, linked: Linked) -> LoadingList {
  claim result.chunks.size == linked.files.size and result.screens.size == screens.size
  claim every number, chunk in result.chunks { chunk.bytes == linked.files[number].size }

  // A screen's list has just the chunks of its plan, and its total is the size of their files.
  claim every at, screen in result.screens { screen.chunks == layout.loads[at].list() }
  claim every screen in result.screens {
    screen.download_bytes == screen.chunks.sum(chunk => linked.files[chunk].size)
  }

  claim every screen in result.screens {
    every chunk in screen.chunks { chunk < linked.files.size }
  }

  // The rest of a screen's entry is its own, and not another's.
  claim every at, screen in result.screens {
    screen.name == screens[at].name
      and screen.entries == screens[at].entries.map(entry => linked.new_id[entry])
      and screen.unused_bytes == layout.unused[at]
      and screen.leads_to == layout.leads[at].list()
  }

  var list = LoadingList { chunks: [], screens: [] }
  for number, file in linked.files {
    list.chunks.push(ChunkFile { file: chunk_name(number, file), bytes: file.size })
  }

  for at, screen in screens {
    chunks = layout.loads[at].list()
    list.screens.push(ScreenLoad {
      name: screen.name,
      entries: screen.entries.map(entry => linked.new_id[entry]),
      download_bytes: chunks.sum(chunk => linked.files[chunk].size),
      chunks,
      unused_bytes: layout.unused[at],
      leads_to: layout.leads[at].list(),
    })
  }

  list
}

// Ids change from one build to the next. With a hash in the name, a cache can't supply an old
// chunk.
pub fn chunk_name(number: Size, contents: [u8]) -> Text {
  digest = sha256.sha256(contents)
  "{number}-{codec.hex(digest[..hash_bytes])}{chunk_suffix}"
}

// Whether a split could have written a file of this name.
pub fn is_output_name(name: Str) -> Bool {
  stem = name.strip_suffix(chunk_suffix) else return name == file_name
  (number, some(hash)) = stem.cut('-') else return false
  number.to_u64() is not none and codec.from_hex(hash) is some(bytes) and bytes.size == hash_bytes
}

pub fn LoadingList.encode(self) -> Text { json.encode(self) + "\n" }
