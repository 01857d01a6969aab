// Where a collection keeps things. Every name is relative to the collection's folder.

const master_suffix = ".scan"

// Each record has its master's name, below this folder.
pub const records_folder = ".recaption"

pub const draft_name = ".recaption-draft"

// The name of a master, such as maps/delft.scan.
pub type Name = Text where is_master(it), "has to end in .scan, and be inside the folder"

fn is_master(name: Str) -> Bool {
  name.ends_with(master_suffix)
    and name.split('/').all(part => part is not ("" | "." | ".."))
    and may_hold_masters(name)
}

pub fn may_hold_masters(folder: Str) -> Bool {
  folder.split('/')
    .all(part => part != records_folder and part != draft_name and part != "lost+found")
}

pub fn record(name: Name) -> Text { "{records_folder}/{name}" }

// Returns where the records are kept for this master, or for this folder of masters.
pub fn in_records(path: Str) -> Text {
  if path.is_empty() { records_folder } else { "{records_folder}/{path}" }
}

// Returns the folder that holds this name, which is "" for the collection's own.
pub fn parent(name: Str) -> Str {
  (folder, file) = name.cut_last('/')
  if file is none { "" } else { folder }
}

// Returns the folders that lead to this name, from its own up to the collection's.
pub fn folders_above(name: Str) -> List<Text> {
  var folders = List<Text>(), below: Str = name
  while not below.is_empty() {
    below = parent(below)
    folders.push(below)
  }

  folders
}

expect folders_above("a.scan") == [""]
expect folders_above("maps/old/a.scan") == ["maps/old", "maps", ""]

// A master, a record or a folder is made beside its place, so that both are on one disk. Writers
// take turns, so each folder needs only one draft.
pub fn draft(path: Str) -> Text {
  claim result.ends_with(draft_name)

  folder = parent(path)
  if folder.is_empty() { draft_name } else { "{folder}/{draft_name}" }
}

expect draft("a.scan") == ".recaption-draft"
expect draft("maps/old/a.scan") == "maps/old/.recaption-draft"
expect Name.of(each("a.txt", "/a.scan", "../a.scan", "./a.scan", "maps//a.scan")) is none
expect Name.of(each(".recaption/a.scan", "maps/.recaption/a.scan")) is none
