// The layout of the folder that the worker and the editors share.
import error
import io
import ./dictionary { Dictionary }

pub type Place = inbox | outbox | rejected | state | taking | accepted | sending | issued

pub type Workspace { top: Path, pub readonly dictionary: Dictionary }

// The dictionary is read first, so that nothing is made in a folder that was named by mistake.
pub fn Workspace.open(top: Path) -> Workspace {
  workspace = Workspace { top, dictionary: Dictionary.parse(io.read("{top}/dictionary.json")) }
  for place in Place.all { io.make_folders(workspace.folder(place)) }
  workspace
}

pub fn Workspace.folder(self, place: Place) -> Path {
  match place {
    :inbox | :outbox | :rejected | :state => "{@top}/{place.name}"
    :taking | :accepted | :sending | :issued => "{@top}/state/{place.name}"
  }
}

pub fn Workspace.file(self, place: Place, name: Str) -> Path { "{@folder(place)}/{name}" }

// Lists the plain files in a place, without those that have a temporary name.
pub fn Workspace.files(self, place: Place) -> List<io.Entry> {
  io.list(@folder(place)).filter(entry => {
    entry.stat.kind is :file and not entry.name.starts_with(".") and not entry.name.ends_with("~")
  })
}

// What comes in and what goes out are both kept as batches, which are numbered from 1.
pub fn batch_name(number: Int) -> Text { "{number.zero_pad(8)}.jsonl" }

// Returns the numbers of the batches in a place.
pub fn Workspace.batches(self, place: Place) -> List<Int> {
  io.list_names(@folder(place)).filter_map(name => {
    number = try (try name.strip_suffix(".jsonl")).to_int()
    if name == batch_name(number) { number } else { none }
  })
}

pub fn Workspace.last_batch(self, place: Place) -> Int { @batches(place).max() else 0 }

pub fn Workspace.lock_for_worker(self) -> io.Lock {
  io.lock("{@top}/", 0s) catch io.Error { reason: :busy, .. } {
    fail error.other("another worker is using this folder")
  }
}
