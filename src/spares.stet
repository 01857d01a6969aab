// Reads spare copies of the collection. They may be old, damaged or of something else, so all that
// comes from one is checked. A spare that can't be read is reported, and the others are tried.
import io
import ./container { Caption, Header }
import ./master
import ./names { Name }
import ./record { Record }
import ./records

// What the spares have of one master. `folders` has those that a picture or a caption may come
// from, and `failure` is set if one of them couldn't be read.
pub data Copies {
  files: List<io.File>,
  records: List<Record>,
  folders: List<read io.Folder>,
  failure: io.Error? = none,
}

// Whether a spare has a file or a record of this master, in any state. One that can't be read may.
pub fn may_have(spares: [io.Folder], name: Name) -> Bool {
  spares.any(spare => has(spare, name) catch _ { true })
}

pub fn has(spare: io.Folder, name: Name) -> Bool {
  for path in [name, names.record(name)] {
    if spare.stat(path) is some(stat) and stat.kind != :folder { return true }
  }

  false
}

pub fn find(spares: [io.Folder], name: Name) -> Copies {
  claim every saved in result.records {
    any records.load(_, _) returned stored { stored == :valid(saved) }
  }

  // Each spare is asked for this master, and all that it has is kept.
  claim master.open_if_present.calls.size == spares.size and records.load.calls.size == spares.size
  claim every master.open_if_present(_, asked) returned found {
    asked == name
      and if found is some(file) {
        any kept in result.files { kept.name == file.name }
      }
  }

  claim every records.load(_, asked) returned stored {
    asked == name and if stored is :valid(saved) { result.records.has(saved) }
  }

  claim if result.failure is none {
    master.open_if_present never failed and records.load never failed
  }

  var copies = Copies { files: [], records: [], folders: [] }
  for spare in spares {
    file = master.open_if_present(spare, name) catch e {
      // Its record still counts. Its folder doesn't, since the file's permissions can't be read.
      copies.note_failure(e)
      _ = copies.add_record(spare, name)
      continue
    }

    has_record = copies.add_record(spare, name)
    if file is not none or has_record { copies.folders.push(spare) }
    if take file is some(present) { copies.files.push(present) }
  }

  copies
}

// Returns whether the spare has a valid record of this master.
fn Copies.add_record(edit self, spare: io.Folder, name: Name) -> Bool {
  stored = records.load(spare, name) catch e {
    @note_failure(e)
    return false
  }

  :valid(saved) = take stored else return false
  @records.push(saved)
  true
}

fn Copies.note_failure(edit self, failure: io.Error) {
  skip(failure)
  @failure = failure
}

// Returns the captions that are valid for this picture. An unfinished intention in a spare's record
// isn't one of them, since no file may ever have matched it. Unless it `may_skip`, it fails if any
// spare couldn't be read.
pub fn Copies.captions(self, header: Header, may_skip: Bool) -> List<Caption> {
  claim if may_skip { succeeds }
  claim if succeeds and not may_skip { @failure is none and master.read_caption never failed }
  claim if succeeds {
    every caption in result {
      (any saved in @records { saved.picture.header == header and saved.caption == caption })
        or any master.read_caption(_, asked) returned found { asked == header and found == caption }
    }
  }

  // None is left out, unless its file can't be read.
  claim if succeeds {
    every saved in @records {
      if saved.picture.header == header { result.has(saved.caption) }
    }
  }

  claim if succeeds { master.read_caption.calls.size == @files.size }
  claim before master.read_caption(file, _) {
    @files.get(master.read_caption.calls.size)?.name == file.name
  }

  claim if succeeds {
    every master.read_caption(_, asked) returned found {
      asked == header and if found is some(caption) { result.has(caption) }
    }
  }

  if not may_skip and @failure is some(failure) { fail failure }

  var captions = @ask_each_file(may_skip, file => master.read_caption(file, header))
  for saved in @records {
    if saved.picture.header == header { captions.push(saved.caption) }
  }

  captions
}

// Returns the picture of each valid record, and of each file that shows which it has. Unless it
// `may_skip`, it fails if a file can't be read.
pub fn Copies.pictures(self, may_skip: Bool) -> List<Header> {
  claim if succeeds {
    master.identify.calls.size == @files.size
      and (every master.identify(_) returned found {
        if found is some(header) { result.has(header) }
      })
      and every saved in @records { result.has(saved.picture.header) }
  }

  claim before master.identify(file) { @files.get(master.identify.calls.size)?.name == file.name }

  @records.map(saved => saved.picture.header) + @ask_each_file(may_skip, master.identify)
}

// Returns the answers of the files that have one. A file that can't be read is reported and left
// out if it `may_skip`, and otherwise that's a failure.
fn Copies.ask_each_file<T>(self, may_skip: Bool, ask: fn(io.File) -> T? fails io.Error) -> List<T> {
  var answers = List<T>()
  for file in @files {
    found = ask(file) catch e {
      if not may_skip { fail e }
      skip(e)
      continue
    }

    if take found is some(answer) { answers.push(answer) }
  }

  answers
}

fn skip(failure: io.Error) { Log.line("recaption: skipping a spare: {failure}") }
