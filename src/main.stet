// recaption FOLDER COMMAND
import cli
import io
import system { Stdout }
import unix { Terminal }
import ./auditing
import ./drafts
import ./editing
import ./enrolling
import ./evidence
import ./listing
import ./master
import ./names { Name }
import ./packing
import ./record { BlockSize }
import ./records
import ./refreshing
import ./repairing
import ./replacing
import ./report { Outcome, Refusal }
import ./turns { Turns }

// Every checksum that's ever saved was taken from an undamaged picture, or was in a record already.
claim before records.save(_, _, next) {
  record.is_genuine(next.picture) or any records.load(_, _) returned stored {
    stored is :valid(saved) and saved.picture == next.picture
  }
}

// A master is replaced only if the latest look at a file showed that it may be overwritten. An edit
// looks only around the picture.
claim before replacing.swap_in {
  (last master.observe(_, picture) returned seen and evidence.may_overwrite(picture, seen))
    or (last master.observe_around_picture returned around and around.faults.is_empty())
}

// No other code writes a record or a master, so the claims on these functions cover every command.
claim never uses files except [
  files.read,
  io.Folder.open_to_edit,
  io.Folder.lock,
  io.Folder.sync,
  drafts.remove_abandoned,
  packing.pack,
  records.save,
  replacing.copy_master,
  replacing.replace_master,
]

// Nothing is printed while a folder is locked, since every lock is a turn, and all that's printed
// waits for the end of that. Only `show`, which takes no lock, writes to its output directly.
claim never uses io.Folder.lock except [turns.lock]
claim never uses Stdout except [turns.print, Stdout.flush, show, cli.read, cli.report]

// Edits the captions in a folder of master scans, and keeps their checksum records in step.
data Options { folder: cli.File, command: Command }

type Command =
  | pack(name: Name, picture: cli.File, caption: Text)  // make a new master from a picture
  | enroll(masters: List<Name>, Enroll)  // record checksums, or change their block size
  | show(name: Name)  // print a master's caption
  | change(name: Name, caption: Text)  // replace a master's caption
  | audit(masters: List<Name>)  // compare masters with their records, and change nothing
  | repair(masters: List<Name>, Repair)  // audit, and repair what the evidence supports
  | refresh(Refresh)  // bring FOLDER, a spare, up to date with sound masters

data Enroll {
  // how many bytes each checksum covers. It also changes the block size of
  // masters that are already enrolled. Without it, those are left alone, and
  // new ones get 1048576
  block_size: BlockSize?,
}

data Repair {
  spares: List<cli.File>,  // a copy of the folder, of any age, which is only read
}

data Refresh {
  masters: List<Name>,
  from: cli.File,  // the collection, which is only read
  new: Bool,       // go ahead even if the spare has no masters yet
  overrule: Bool,  // replace a caption in the spare even if its revision isn't lower
} where not (overrule and masters.is_empty()), "--overrule needs named masters"

Repair is cli.Cli { spares as "--spare FOLDER" }
Refresh is cli.Cli { masters as "MASTERS", from as "--from COLLECTION" }
Command is cli.Cli { change as "edit" }
Options is cli.Cli { folder as "FOLDER", command as "COMMAND" }

// One of a spare and the collection is inside the other, or they're the same folder.
data Overlap {}

// Opens a folder that's only read: a repair's spare, or a refresh's collection. It's refused if it
// overlaps the one that's written, since its files could be replaced as masters of that one.
fn open_source(source: Path, written: Path) -> io.Folder {
  if io.is_within(source, written) or io.is_within(written, source) { fail Overlap {} }
  io.Folder.open_to_read(source)
}

fn show(collection: io.Folder, name: Name) -> Outcome {
  file = collection.open(name)
  header = master.read_header(file) else return report.refusal(name, :damaged)
  caption = master.read_caption(file, header) else return report.refusal(name, :damaged)
  if Terminal.is_terminal(:output) {
    Console.print(report.for_terminal(caption.text))
  } else {
    io.write_stdout(concat([caption.text, "\n"]))
  }

  :fine
}

fn run(options: Options) -> Outcome {
  claim before io.Folder.open_to_edit(path) { path == options.folder.path() }
  claim if succeeds and options.command is :audit(chosen) {
    any auditing.audit(_, asked) returned outcome { asked == chosen and outcome == result }
  }

  claim if succeeds and options.command is :refresh(_) and result == :fine {
    refreshing.refresh returned :fine
  }

  folder = options.folder.path()
  match options.command {
    :pack(name, picture, caption) => {
      text = system.raw_name_bytes(caption)
      packing.pack(io.Folder.open_to_edit(folder), name, io.open(picture.path()), text)
      :fine
    }
    :enroll(chosen, enroll) => {
      collection = io.Folder.open_to_edit(folder)
      listing.for_each_master(collection, chosen, name => {
        enrolling.enroll(collection, name, enroll.block_size)
      })
    }
    :show(name) => show(io.Folder.open_to_read(folder), name)
    :change(name, caption) => {
      text = system.raw_name_bytes(caption)
      editing.edit_caption(io.Folder.open_to_edit(folder), name, text) catch Refusal(reason) {
        return report.refusal(name, reason)
      }

      :fine
    }
    :audit(chosen) => auditing.audit(io.Folder.open_to_read(folder), chosen)
    :repair(chosen, repair) => {
      opened = repair.spares.map(spare => open_source(spare.path(), folder)) catch Overlap(_) {
        return report.overlap()
      }

      repairing.repair(io.Folder.open_to_edit(folder), opened, chosen)
    }
    :refresh(refresh) => {
      collection = open_source(refresh.from.path(), folder) catch Overlap(_) {
        return report.overlap()
      }

      spare = io.Folder.open_to_edit(folder)
      refreshing.refresh(spare, collection, refresh.masters, refresh.new, refresh.overrule)
    }
  }
}

pub fn main() -> u8 {
  claim every auditing.audit(_, _) returned outcome { (result == 0) == (outcome == :fine) }
  claim if result == 0 { auditing.audit never failed }
  claim if result == 0 {
    refreshing.refresh never failed
      and every refreshing.refresh returned outcome { outcome == :fine }
  }

  options = cli.read<Options>("recaption") catch e { return cli.report(e) }
  outcome = with Turns = turns.Keeper {}, Log = turns.PatientLog {} {
    run(options) catch e { report.failure(e) }
  }

  outcome.exit_code
}
