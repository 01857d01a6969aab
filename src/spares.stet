// Reads spare copies of the collection. They may be old, damaged or of something else, so all that
// comes from one is checked. A spare that can't be read is reported, and the others are tried.
import io
import ./container { Caption, Header }
import ./master
import ./names { Name }
import ./record { Record }
import ./records

// What the spares have of one master.
pub data Copies { files: List<io.File>, records: List<Record> }

pub fn find(spares: [io.Folder], name: Name) -> Copies {
  claim every saved in result.records {
    any records.load(_, _) returned stored { stored == :valid(saved) }
  }

  var copies = Copies { files: [], records: [] }
  for spare in spares {
    file = master.open_if_present(spare, name) catch e {
      skip(e)
      none
    }

    if take file is some(present) { copies.files.push(present) }
    stored = records.load(spare, name) catch e {
      skip(e)
      continue
    }

    if stored is :valid(saved) { copies.records.push(saved) }
  }

  copies
}

// Returns the captions that are valid for this picture.
pub fn Copies.captions(self, header: Header) -> List<Caption> {
  var captions = List<Caption>()
  for file in @files {
    found = master.read_caption(file, header) catch e {
      skip(e)
      continue
    }

    if found is some(caption) { captions.push(caption) }
  }

  for saved in @records {
    if saved.picture.header == header { captions.push(saved.caption) }
  }

  captions
}

fn skip(failure: io.Error) { Log.line("recaption: skipping a spare: {failure}") }
