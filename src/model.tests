// A model of one master and two spares. It's written from the words of SPEC.md, README.md and
// NOTES.md, and decides nothing by a checksum. driver.tests compares it with the program.
import sha256
import ./container { Caption, Header }
import ./museum { block, master_bytes, picture }
import ./record { Checksums, Record }
import ./stopping { Stop }

pub type Town = delft | gouda | leiden
pub type Spare = s | t
pub type BlockIndex = Int where 0 <= it <= 3

// These can happen to the collection or to a spare.
pub type Mishap =
  | change_outside(Town)
  | decay_block(BlockIndex)
  | decay_caption
  | decay_header
  | lose_file
  | decay_record
  | lose_record

pub type Event =
  | edit_caption(Town)
  | interrupt_edit(Town, is_renamed: Bool)
  | suffer(Mishap)
  | suffer_in_spare(Spare, Mishap)
  | back_up(Spare, with_record: Bool)
  | put_back(Spare, with_record: Bool)
  | repair(is_named: Bool)
  | stop_edit(Town, Stop)
  | stop_repair(Stop, is_named: Bool)
  | refresh(Spare, overrule: Bool)
  | stop_refresh(Spare, Stop, overrule: Bool)
  | change_block_size(is_one_block: Bool)
  | stop_block_size_change(Stop, is_one_block: Bool)

pub data Version { revision: u64, text: Text }

pub data Scan {
  version: Version,
  bad_blocks: List<Int> = [],
  has_bad_caption: Bool = false,
  has_bad_header: Bool = false,
}

// A rebuilt record has the default block size, which makes the whole picture one block.
pub data Entry { version: Version, intended: Version? = none, is_one_block: Bool = false }
pub type Filing = valid(Entry) | decayed | lost

// What one folder has of the master.
pub data Holding { file: Scan?, filing: Filing }

// `stages` has each state that the collection goes through in the latest command.
pub data Model { own: Holding, spares: [Holding; 2], stages: List<Holding> = [] }

fn Version.next(self, town: Town) -> Version {
  Version { revision: @revision + 1, text: town.name }
}

// An edit that takes the place of an unfinished one is at least as new.
fn Version.edited(self, town: Town, entry: Entry) -> Version {
  Version { revision: max(@revision + 1, entry.intended?.revision else 0), text: town.name }
}

fn Version.caption(self) -> Caption { Caption { revision: @revision, text: @text.bytes } }

pub fn Scan.bytes(self) -> List<u8> {
  var bytes = master_bytes(picture, @version.revision, @version.text)
  for index in @bad_blocks { bytes[block(index)] = '?' }
  if @has_bad_caption { bytes[bytes.size - 1] ^= 1 }
  if @has_bad_header { bytes[20] ^= 1 }
  bytes
}

fn Scan.vouches_for_itself(self) -> Bool { not @has_bad_header and @bad_blocks.is_empty() }

// Whether too little is left to tell it from another picture.
fn Scan.is_unrecognizable(self, is_one_block: Bool) -> Bool {
  lost_blocks = Set.of(@bad_blocks).size
  @has_bad_header and @has_bad_caption and lost_blocks >= if is_one_block { 1 } else { 2 }
}

pub fn block_size_for(is_one_block: Bool) -> Int {
  if is_one_block { 1 << 20 } else { 4 }
}

pub fn Filing.bytes(self) -> List<u8>? {
  entry = match self {
    :valid(valid) => valid
    :decayed => return "rotten".bytes
    :lost => return none
  }

  block_size = block_size_for(entry.is_one_block)
  checksums = Checksums {
    header: Header { picture_size: picture.size, picture_digest: sha256.sha256(picture) },
    block_size,
    blocks: picture.bytes.chunks(block_size).map(pixels => sha256.sha256(pixels)),
  }

  intended = entry.intended.map(version => version.caption())
  Record { picture: checksums, caption: entry.version.caption(), intended }.encode()
}

pub fn Holding.entry(self) -> Entry? {
  if @filing is :valid(entry) { entry } else { none }
}

pub fn Holding.valid_caption(self) -> Version? {
  if @file is some(scan) and not scan.has_bad_caption { scan.version } else { none }
}

pub fn Holding.is_gone(self) -> Bool { @file is none and @filing is :lost }

fn Holding.has_sound_file(self) -> Bool {
  @file is some(scan) and scan.vouches_for_itself() and not scan.has_bad_caption
}

fn Holding.has_known_caption(self) -> Bool {
  (some(entry), some(version)) = (@entry(), @valid_caption()) else return false
  version == entry.version or version == entry.intended
}

fn Holding.can_edit(self) -> Bool { @has_known_caption() and @has_sound_file() }

pub fn Holding.suffer(edit self, mishap: Mishap) {
  match mishap {
    :decay_record => @filing = :decayed
    :lose_record => @filing = :lost
    :lose_file => @file = none
    :decay_block(index) => if edit @file is some(scan) { scan.bad_blocks.push(index) }
    :decay_caption => if edit @file is some(scan) { scan.has_bad_caption = true }
    :decay_header => if edit @file is some(scan) { scan.has_bad_header = true }
    :change_outside(town) => if edit @file is some(scan) {
      (scan.version, scan.has_bad_caption) = (scan.version.next(town), false)
    }
  }
}

pub fn Holding.copy_from(edit self, source: Holding, with_record: Bool) {
  @file = source.file
  if with_record { @filing = source.filing }
}

// Returns the classes of the mismatches that an audit should name.
pub fn Holding.classes(self) -> List<Text> {
  entry = match @filing {
    :valid(valid) => valid
    :decayed => return ["damage"]
    :lost => return if @file is none { [] } else { ["unrecorded"] }
  }

  var classes = List<Text>()
  if not @has_sound_file() { classes.push("damage") }
  if @valid_caption() is not none and not @has_known_caption() {
    classes.push("outside caption change")
  }

  if entry.intended is not none { classes.push("interrupted edit") }
  classes
}

fn Model.save_record(edit self, entry: Entry) {
  @own.filing = :valid(entry)
  @stages.push(@own)
}

// A file is replaced only under a record that explains its new caption.
fn Model.replace_file(edit self, entry: Entry, version: Version) {
  @save_record(entry)
  @own.file = Scan { version }
  @stages.push(@own)
}

fn Model.complete_edit(edit self, entry: Entry) {
  intended = entry.intended else return
  @replace_file(entry, intended)
  @save_record(Entry { ..entry, version: intended, intended: none })
}

// Returns the first caption with the highest revision.
fn first_highest(found: [Version?]) -> Version? {
  var newest: Version? = none
  for candidate in found {
    some(version) = candidate else continue
    if newest is some(best) and best.revision >= version.revision { continue }
    newest = version
  }

  newest
}

pub fn Model.highest_in_spares(self) -> Version? {
  first_highest(
    @spares.map(spare => spare.valid_caption()) + @spares.map(spare => spare.entry()?.version)
  )
}

// A spare's caption counts only if the collection has none left.
fn Model.newest(self) -> Version? {
  first_highest([@own.valid_caption(), @own.entry()?.version]) else @highest_in_spares()
}

fn Model.rebuilt_entry(self) -> Entry? {
  rebuilt = Entry { version: try @newest(), is_one_block: true }
  if @own.file is some(scan) {
    if scan.vouches_for_itself() { return rebuilt }

    // Nothing shows that the spares are of the same picture.
    if scan.has_bad_header and scan.has_bad_caption { return none }
  }

  entries = @spares.filter_map(spare => spare.entry())
  if not entries.is_empty() {
    return Entry { ..rebuilt, is_one_block: entries.all(entry => entry.is_one_block) }
  }

  is_vouched_for = @spares.any(spare => spare.file is some(scan) and scan.vouches_for_itself())
  if is_vouched_for { rebuilt } else { none }
}

fn Model.has_every_block(self, is_one_block: Bool) -> Bool {
  scans = [@own.file, @spares[0].file, @spares[1].file].filter_map(file => file)
  if is_one_block { return scans.any(scan => scan.bad_blocks.is_empty()) }
  [0, 1, 2, 3].all(index => scans.any(scan => not scan.bad_blocks.has(index)))
}

// Returns the exit code.
pub fn Model.repair(edit self, is_named: Bool) -> Int {
  if @own.is_gone() {
    if not is_named or @spares.all(spare => spare.is_gone()) { return 2 }
  } else if @own.classes().is_empty() {
    return 0
  }

  entry = @own.entry() else @rebuilt_entry() else return 1
  @save_record(entry)
  if @own.file is some(scan) and scan.is_unrecognizable(entry.is_one_block) { return 1 }
  if not @has_every_block(entry.is_one_block) { return 1 }

  kept = @newest() else panic("no caption")
  mended = if @own.has_known_caption() {
    entry
  } else {
    Entry { ..entry, version: kept, intended: none }
  }

  @replace_file(mended, kept)
  @complete_edit(mended)
  0
}

// Returns the exit code.
pub fn Model.edit_caption(edit self, town: Town) -> Int {
  scan = @own.file else return 2
  if not @own.can_edit() { return 1 }
  earlier = @own.entry() else panic("no record")
  entry = Entry { ..earlier, version: scan.version, intended: none }
  if scan.version.text == town.name {
    @save_record(entry)
  } else {
    @complete_edit(Entry { ..entry, intended: scan.version.edited(town, earlier) })
  }

  0
}

// Returns the exit code, and what's printed.
pub fn Model.enroll(edit self, is_one_block: Bool) -> (Int, Text) {
  if @own.is_gone() { return (0, "") }
  if @own.filing is :lost {
    if not @own.has_sound_file() { return (1, "") }
    @save_record(Entry { version: @own.valid_caption() else panic("no caption"), is_one_block })
    return (0, "a.scan: enrolled\n")
  }

  entry = @own.entry() else return (1, "")
  if entry.is_one_block == is_one_block { return (0, "") }
  scan = @own.file else return (2, "")
  if not scan.bad_blocks.is_empty() { return (1, "") }

  @save_record(Entry { ..entry, is_one_block })
  (from, to) = (block_size_for(entry.is_one_block), block_size_for(is_one_block))
  (0, "a.scan: block size changed from {from} to {to}\n")
}

pub fn Version.quoted(self) -> Text { "\"{@text}\" (revision {@revision})" }

// Returns the exit code, and the lines about the master that aren't the audit's.
pub fn Model.refresh(edit self, spare: Spare, overrule: Bool) -> (Int, List<Text>) {
  if @own.is_gone() { return (2, []) }
  if not @own.classes().is_empty() { return (1, ["not copied: it isn't sound"]) }

  version = @own.valid_caption() else panic("no caption")
  theirs = copy @spares[Int(spare)]
  recorded = theirs.entry() else @own.entry() else panic("no record")
  if theirs.file is some(scan) and scan.is_unrecognizable(recorded.is_one_block) {
    return (1, ["not copied: the spare's may be another picture, so move it away first"])
  }

  rival = first_highest([theirs.valid_caption(), theirs.entry()?.version].filter(found => {
    found is some(other) and other != version and other.revision >= version.revision
  }))

  if rival is some(other) and not overrule {
    return (1, ["not copied: the spare has the caption {other.quoted()}"])
  }

  passes = not theirs.is_gone() and theirs.classes().is_empty()
  if passes and theirs.valid_caption() == version { return (0, []) }

  @spares[Int(spare)] = @own
  reason: Str = if theirs.is_gone() {
    "it's new"
  } else if theirs.classes().has("damage") {
    "the spare's was damaged"
  } else {
    "the spare's was out of date"
  }

  var lines: List<Text> = ["copied: {reason}"]
  if rival is some(other) { lines.push("dropped the spare's caption {other.quoted()}") }
  (0, lines)
}

pub fn Model.interrupt_edit(edit self, town: Town, is_renamed: Bool) {
  (some(scan), some(entry)) = (@own.file, @own.entry()) else return
  if not @own.can_edit() { return }
  intended = scan.version.edited(town, entry)
  @own.filing = :valid(Entry { ..entry, version: scan.version, intended })
  if is_renamed { @own.file = Scan { version: intended } }
}
