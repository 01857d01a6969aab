// Plays out random histories of one master, and compares the program with a model that's written
// from the spec's words and uses no checksums.
import server/scenarios { write_file }
import ./museum { block, contents, leave_intention, master_bytes, picture, recaption, with_master }

type Town = delft | gouda | leiden
type BlockIndex = Int where 0 <= it <= 3
type History = List<Event> where it.size <= 25

type Event =
  | edit_caption(Town)
  | interrupt_edit(Town, is_renamed: Bool)
  | change_outside(Town)
  | decay_block(BlockIndex)
  | decay_caption
  | back_up
  | decay_spare(BlockIndex)
  | put_spare_back
  | repair

data Version { revision: u64, text: Text }
data Scan { version: Version, bad_blocks: List<Int> = [], has_bad_caption: Bool = false }
data Model { file: Scan, spare: Scan, recorded: Version, intended: Version? = none }

fn Scan.bytes(self) -> List<u8> {
  var bytes = master_bytes(picture, @version.revision, @version.text)
  for index in @bad_blocks { bytes[block(index)] = '?' }
  if @has_bad_caption { bytes[bytes.size - 1] ^= 1 }
  bytes
}

fn Scan.is_damaged(self) -> Bool { @has_bad_caption or not @bad_blocks.is_empty() }

fn Scan.next_version(self, town: Town) -> Version {
  Version { revision: @version.revision + 1, text: town.name }
}

fn Model.has_known_caption(self) -> Bool {
  not @file.has_bad_caption and (@file.version == @recorded or @file.version == @intended)
}

fn Model.can_edit(self) -> Bool { @has_known_caption() and not @file.is_damaged() }

fn Model.settle(edit self, version: Version) {
  (@file, @recorded, @intended) = (Scan { version }, version, none)
}

fn Model.repair(edit self) -> Bool {
  if @file.bad_blocks.any(index => @spare.bad_blocks.has(index)) { return false }

  var newest = @recorded
  if not @file.has_bad_caption and @file.version.revision >= newest.revision {
    newest = @file.version
  }

  if not @can_edit() and not @spare.has_bad_caption and @spare.version.revision > newest.revision {
    newest = @spare.version
  }

  can_complete = @has_known_caption() and newest == @file.version
  @settle(if can_complete { @intended else newest } else { newest })
  true
}

// Applies the event to the model and to the machine.
fn Model.play(edit self, event: Event) {
  match event {
    :edit_caption(town) => {
      expect recaption("edit a.scan {town.name}").exit_code == if @can_edit() { 0 } else { 1 }
      if @can_edit() {
        @settle(
          if @file.version.text == town.name { @file.version } else { @file.next_version(town) }
        )
      }
    }
    :repair => expect recaption("repair --spare s").exit_code == if @repair() { 0 } else { 1 }
    :interrupt_edit(town, is_renamed) => if @can_edit() and @intended is none {
      next = @file.next_version(town)
      leave_intention(next.revision, next.text)
      @intended = next
      if is_renamed { @file.version = next }
    }
    :change_outside(town) =>
      (@file.version, @file.has_bad_caption) = (@file.next_version(town), false)
    :decay_block(index) => @file.bad_blocks.push(index)
    :decay_caption => @file.has_bad_caption = true
    :back_up => @spare = @file
    :decay_spare(index) => @spare.bad_blocks.push(index)
    :put_spare_back => @file = @spare
  }

  if event is :edit_caption(_) | :repair {
    expect contents("c/a.scan") == @file.bytes() and contents("s/a.scan") == @spare.bytes()
  } else {
    write_file("c/a.scan", @file.bytes())
    write_file("s/a.scan", @spare.bytes())
  }
}

test "any history matches the model" (history: History) with scenarios {
  set_time_limit(120s)
  with_master(() => {
    first = Version { revision: 2, text: "Delft" }
    var model = Model {
      file: Scan { version: first },
      spare: Scan { version: first },
      recorded: first,
    }

    model.play(:back_up)
    for event in history + [Event.repair] {
      model.play(event)
      audit = recaption("audit").stdout
      expect audit.contains("a.scan: damage") == model.file.is_damaged()
      expect audit.contains("a.scan: interrupted edit") == (model.intended is not none)
      expect audit.contains("a.scan: outside caption change")
        == (not model.file.has_bad_caption and not model.has_known_caption())
    }
  })
}
