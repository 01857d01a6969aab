// Reads spare copies of the collection. They may be old, damaged or of something else, so all that
// comes from one is checked. A spare that can't be read is reported, and the others are tried.
import io
import ./container { Caption, Header }
import ./master
import ./names { Name }
import ./record { Record }
import ./records

// What the spares have of one master. `folders` has those that a picture or a caption may come
// from, and `failure` is set if one of them couldn't be read.
pub data Copies {
  files: List<io.File>,
  records: List<Record>,
  folders: List<read io.Folder>,
  failure: io.Error? = none,
}

// One of a spare and the collection is inside the other, or they're the same folder.
pub data Overlap {}

// Opens the folder that a repair or a refresh only reads. It's refused if it overlaps the one
// that's written, since its files could be replaced as masters of that one.
pub fn open(source: Path, written: Path) -> io.Folder {
  if io.is_within(source, written) or io.is_within(written, source) { fail Overlap {} }
  io.Folder.open_to_read(source)
}

// Whether a spare has a file or a record of this master, in any state. One that can't be read may.
pub fn may_have(spares: [io.Folder], name: Name) -> Bool {
  spares.any(spare => has(spare, name) catch _ { true })
}

pub fn has(spare: io.Folder, name: Name) -> Bool {
  for path in [name, names.record(name)] {
    if spare.stat(path) is some(stat) and stat.kind != :folder { return true }
  }

  false
}

pub fn find(spares: [io.Folder], name: Name) -> Copies {
  claim every saved in result.records {
    any records.load(_, _) returned stored { stored == :valid(saved) }
  }

  // Each spare is asked for this master, and all that it has is kept.
  claim master.open_if_present.calls.size == spares.size and records.load.calls.size == spares.size
  claim every master.open_if_present(_, asked) returned found {
    asked == name
      and if found is some(file) {
        any kept in result.files { kept.name == file.name }
      }
  }

  claim every records.load(_, asked) returned stored {
    asked == name and if stored is :valid(saved) { result.records.has(saved) }
  }

  claim if result.failure is none {
    master.open_if_present never failed and records.load never failed
  }

  var copies = Copies { files: [], records: [], folders: [] }
  for spare in spares {
    var is_missing = true
    file = master.open_if_present(spare, name) catch e {
      skip(e)
      (copies.failure, is_missing) = (e, false)
      none
    }

    if take file is some(present) {
      copies.files.push(present)
      copies.folders.push(spare)
      is_missing = false
    }

    stored = records.load(spare, name) catch e {
      skip(e)
      copies.failure = e
      continue
    }

    if stored is :valid(saved) {
      copies.records.push(saved)
      if is_missing { copies.folders.push(spare) }
    }
  }

  copies
}

// Returns the captions that are valid for this picture. An unfinished intention in a spare's record
// isn't one of them, since no file may ever have matched it. Unless it `may_skip`, it fails if any
// spare couldn't be read.
pub fn Copies.captions(self, header: Header, may_skip: Bool) -> List<Caption> {
  claim if may_skip { succeeds }
  claim if succeeds and not may_skip { @failure is none and master.read_caption never failed }
  claim if succeeds {
    every caption in result {
      (any saved in @records { saved.picture.header == header and saved.caption == caption })
        or any master.read_caption(_, asked) returned found { asked == header and found == caption }
    }
  }

  // None is left out, unless its file can't be read.
  claim if succeeds {
    every saved in @records {
      if saved.picture.header == header { result.has(saved.caption) }
    }
  }

  claim if succeeds { master.read_caption.calls.size == @files.size }
  claim before master.read_caption(file, _) {
    @files.get(master.read_caption.calls.size)?.name == file.name
  }

  claim if succeeds {
    every master.read_caption(_, asked) returned found {
      asked == header and if found is some(caption) { result.has(caption) }
    }
  }

  if not may_skip and @failure is some(failure) { fail failure }

  var captions = List<Caption>()
  for file in @files {
    found = master.read_caption(file, header) catch e {
      if not may_skip { fail e }
      skip(e)
      continue
    }

    if found is some(caption) { captions.push(caption) }
  }

  for saved in @records {
    if saved.picture.header == header { captions.push(saved.caption) }
  }

  captions
}

// Returns the picture of each valid record, and of each file that shows which it has. Unless it
// `may_skip`, it fails if a file can't be read.
pub fn Copies.pictures(self, may_skip: Bool) -> List<Header> {
  claim if succeeds {
    master.identify.calls.size == @files.size
      and (every master.identify(_) returned found {
        if found is some(header) { result.has(header) }
      })
      and every saved in @records { result.has(saved.picture.header) }
  }

  claim before master.identify(file) { @files.get(master.identify.calls.size)?.name == file.name }

  var pictures = @records.map(saved => saved.picture.header)
  for file in @files {
    found = master.identify(file) catch e {
      if not may_skip { fail e }
      skip(e)
      continue
    }

    if found is some(header) { pictures.push(header) }
  }

  pictures
}

fn skip(failure: io.Error) { Log.line("recaption: skipping a spare: {failure}") }
