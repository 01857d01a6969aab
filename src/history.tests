// Plays out random histories of one master and two spares, and compares the program with a model
// that's written from the words of the spec and NOTES.md, and uses no checksums.
import io
import sha256
import sim
import server/scenarios {
  main_host, power_loss, read_file_bytes, remove_file, run_command, write_file,
}
import ./container { Caption, Header }
import ./museum { block, master_bytes, picture, recaption, with_master }
import ./record { Checksums, Record }
import ./stopping { Stop, count_operations, lose_unsynced, stop_anywhere, stop_at }

type Town = delft | gouda | leiden
type Spare = s | t
type BlockIndex = Int where 0 <= it <= 3
type History = List<Event> where it.size <= 25

// These can happen to the collection or to a spare.
type Mishap =
  | change_outside(Town)
  | decay_block(BlockIndex)
  | decay_caption
  | decay_header
  | lose_file
  | decay_record
  | lose_record

type Event =
  | edit_caption(Town)
  | interrupt_edit(Town, is_renamed: Bool)
  | suffer(Mishap)
  | suffer_in_spare(Spare, Mishap)
  | back_up(Spare, with_record: Bool)
  | put_back(Spare, with_record: Bool)
  | repair(is_named: Bool)
  | stop_edit(Town, Stop)
  | stop_repair(Stop, is_named: Bool)
  | refresh(Spare, overrule: Bool)
  | stop_refresh(Spare, Stop, overrule: Bool)
  | change_block_size(is_one_block: Bool)
  | stop_block_size_change(Stop, is_one_block: Bool)

data Version { revision: u64, text: Text }

data Scan {
  version: Version,
  bad_blocks: List<Int> = [],
  has_bad_caption: Bool = false,
  has_bad_header: Bool = false,
}

// A rebuilt record has the default block size, which makes the whole picture one block.
data Entry { version: Version, intended: Version? = none, is_one_block: Bool = false }
type Filing = valid(Entry) | decayed | lost

// What one folder has of the master.
data Holding { file: Scan?, filing: Filing }

// `stages` has each state that the collection goes through in the latest command.
data Model { own: Holding, spares: [Holding; 2], stages: List<Holding> = [] }

fn Version.next(self, town: Town) -> Version {
  Version { revision: @revision + 1, text: town.name }
}

// An edit that takes the place of an unfinished one is at least as new.
fn Version.edited(self, town: Town, entry: Entry) -> Version {
  Version { revision: max(@revision + 1, entry.intended?.revision else 0), text: town.name }
}

fn Version.caption(self) -> Caption { Caption { revision: @revision, text: @text.bytes } }

fn Scan.bytes(self) -> List<u8> {
  var bytes = master_bytes(picture, @version.revision, @version.text)
  for index in @bad_blocks { bytes[block(index)] = '?' }
  if @has_bad_caption { bytes[bytes.size - 1] ^= 1 }
  if @has_bad_header { bytes[20] ^= 1 }
  bytes
}

fn Scan.vouches_for_itself(self) -> Bool { not @has_bad_header and @bad_blocks.is_empty() }

// Whether too little is left to tell it from another picture.
fn Scan.is_unrecognizable(self, is_one_block: Bool) -> Bool {
  lost_blocks = Set.of(@bad_blocks).size
  @has_bad_header and @has_bad_caption and lost_blocks >= if is_one_block { 1 } else { 2 }
}

fn block_size_for(is_one_block: Bool) -> Int {
  if is_one_block { 1 << 20 } else { 4 }
}

fn Filing.bytes(self) -> List<u8>? {
  entry = match self {
    :valid(valid) => valid
    :decayed => return "rotten".bytes
    :lost => return none
  }

  block_size = block_size_for(entry.is_one_block)
  checksums = Checksums {
    header: Header { picture_size: picture.size, picture_digest: sha256.sha256(picture) },
    block_size,
    blocks: picture.bytes.chunks(block_size).map(pixels => sha256.sha256(pixels)),
  }

  intended = entry.intended.map(version => version.caption())
  Record { picture: checksums, caption: entry.version.caption(), intended }.encode()
}

fn Holding.entry(self) -> Entry? {
  if @filing is :valid(entry) { entry } else { none }
}

fn Holding.valid_caption(self) -> Version? {
  if @file is some(scan) and not scan.has_bad_caption { scan.version } else { none }
}

fn Holding.is_gone(self) -> Bool { @file is none and @filing is :lost }

fn Holding.has_sound_file(self) -> Bool {
  @file is some(scan) and scan.vouches_for_itself() and not scan.has_bad_caption
}

fn Holding.has_known_caption(self) -> Bool {
  (some(entry), some(version)) = (@entry(), @valid_caption()) else return false
  version == entry.version or version == entry.intended
}

fn Holding.can_edit(self) -> Bool { @has_known_caption() and @has_sound_file() }

fn Holding.suffer(edit self, mishap: Mishap) {
  match mishap {
    :decay_record => @filing = :decayed
    :lose_record => @filing = :lost
    :lose_file => @file = none
    :decay_block(index) => if edit @file is some(scan) { scan.bad_blocks.push(index) }
    :decay_caption => if edit @file is some(scan) { scan.has_bad_caption = true }
    :decay_header => if edit @file is some(scan) { scan.has_bad_header = true }
    :change_outside(town) => if edit @file is some(scan) {
      (scan.version, scan.has_bad_caption) = (scan.version.next(town), false)
    }
  }
}

fn Holding.copy_from(edit self, source: Holding, with_record: Bool) {
  @file = source.file
  if with_record { @filing = source.filing }
}

// Returns the classes of the mismatches that an audit should name.
fn Holding.classes(self) -> List<Text> {
  entry = match @filing {
    :valid(valid) => valid
    :decayed => return ["damage"]
    :lost => return if @file is none { [] } else { ["unrecorded"] }
  }

  var classes = List<Text>()
  if not @has_sound_file() { classes.push("damage") }
  if @valid_caption() is not none and not @has_known_caption() {
    classes.push("outside caption change")
  }

  if entry.intended is not none { classes.push("interrupted edit") }
  classes
}

fn Model.save_record(edit self, entry: Entry) {
  @own.filing = :valid(entry)
  @stages.push(@own)
}

// A file is replaced only under a record that explains its new caption.
fn Model.replace_file(edit self, entry: Entry, version: Version) {
  @save_record(entry)
  @own.file = Scan { version }
  @stages.push(@own)
}

fn Model.complete_edit(edit self, entry: Entry) {
  intended = entry.intended else return
  @replace_file(entry, intended)
  @save_record(Entry { ..entry, version: intended, intended: none })
}

// Returns the first caption with the highest revision.
fn first_highest(found: [Version?]) -> Version? {
  var newest: Version? = none
  for candidate in found {
    some(version) = candidate else continue
    if newest is some(best) and best.revision >= version.revision { continue }
    newest = version
  }

  newest
}

fn Model.highest_in_spares(self) -> Version? {
  first_highest(
    @spares.map(spare => spare.valid_caption()) + @spares.map(spare => spare.entry()?.version)
  )
}

// A spare's caption counts only if the collection has none left.
fn Model.newest(self) -> Version? {
  first_highest([@own.valid_caption(), @own.entry()?.version]) else @highest_in_spares()
}

fn Model.rebuilt_entry(self) -> Entry? {
  rebuilt = Entry { version: try @newest(), is_one_block: true }
  if @own.file is some(scan) {
    if scan.vouches_for_itself() { return rebuilt }

    // Nothing shows that the spares are of the same picture.
    if scan.has_bad_header and scan.has_bad_caption { return none }
  }

  entries = @spares.filter_map(spare => spare.entry())
  if not entries.is_empty() {
    return Entry { ..rebuilt, is_one_block: entries.all(entry => entry.is_one_block) }
  }

  is_vouched_for = @spares.any(spare => spare.file is some(scan) and scan.vouches_for_itself())
  if is_vouched_for { rebuilt } else { none }
}

fn Model.has_every_block(self, is_one_block: Bool) -> Bool {
  scans = [@own.file, @spares[0].file, @spares[1].file].filter_map(file => file)
  if is_one_block { return scans.any(scan => scan.bad_blocks.is_empty()) }
  [0, 1, 2, 3].all(index => scans.any(scan => not scan.bad_blocks.has(index)))
}

// Returns the exit code.
fn Model.repair(edit self, is_named: Bool) -> Int {
  if @own.is_gone() {
    if not is_named or @spares.all(spare => spare.is_gone()) { return 2 }
  } else if @own.classes().is_empty() {
    return 0
  }

  entry = @own.entry() else @rebuilt_entry() else return 1
  @save_record(entry)
  if @own.file is some(scan) and scan.is_unrecognizable(entry.is_one_block) { return 1 }
  if not @has_every_block(entry.is_one_block) { return 1 }

  kept = @newest() else panic("no caption")
  mended = if @own.has_known_caption() {
    entry
  } else {
    Entry { ..entry, version: kept, intended: none }
  }

  @replace_file(mended, kept)
  @complete_edit(mended)
  0
}

// Returns the exit code.
fn Model.edit_caption(edit self, town: Town) -> Int {
  scan = @own.file else return 2
  if not @own.can_edit() { return 1 }
  earlier = @own.entry() else panic("no record")
  entry = Entry { ..earlier, version: scan.version, intended: none }
  if scan.version.text == town.name {
    @save_record(entry)
  } else {
    @complete_edit(Entry { ..entry, intended: scan.version.edited(town, earlier) })
  }

  0
}

// Returns the exit code, and what's printed.
fn Model.enroll(edit self, is_one_block: Bool) -> (Int, Text) {
  if @own.is_gone() { return (0, "") }
  if @own.filing is :lost {
    if not @own.has_sound_file() { return (1, "") }
    @save_record(Entry { version: @own.valid_caption() else panic("no caption"), is_one_block })
    return (0, "a.scan: enrolled\n")
  }

  entry = @own.entry() else return (1, "")
  if entry.is_one_block == is_one_block { return (0, "") }
  scan = @own.file else return (2, "")
  if not scan.bad_blocks.is_empty() { return (1, "") }

  @save_record(Entry { ..entry, is_one_block })
  (from, to) = (block_size_for(entry.is_one_block), block_size_for(is_one_block))
  (0, "a.scan: block size changed from {from} to {to}\n")
}

fn Version.quoted(self) -> Text { "\"{@text}\" (revision {@revision})" }

// Returns the exit code, and the lines about the master that aren't the audit's.
fn Model.refresh(edit self, spare: Spare, overrule: Bool) -> (Int, List<Text>) {
  if @own.is_gone() { return (2, []) }
  if not @own.classes().is_empty() { return (1, ["not copied: it isn't sound"]) }

  version = @own.valid_caption() else panic("no caption")
  theirs = copy @spares[Int(spare)]
  recorded = theirs.entry() else @own.entry() else panic("no record")
  if theirs.file is some(scan) and scan.is_unrecognizable(recorded.is_one_block) {
    return (1, ["not copied: the spare's may be another picture, so move it away first"])
  }

  rival = first_highest([theirs.valid_caption(), theirs.entry()?.version].filter(found => {
    found is some(other) and other != version and other.revision >= version.revision
  }))

  if rival is some(other) and not overrule {
    return (1, ["not copied: the spare has the caption {other.quoted()}"])
  }

  passes = not theirs.is_gone() and theirs.classes().is_empty()
  if passes and theirs.valid_caption() == version { return (0, []) }

  @spares[Int(spare)] = @own
  reason: Str = if theirs.is_gone() {
    "it's new"
  } else if theirs.classes().has("damage") {
    "the spare's was damaged"
  } else {
    "the spare's was out of date"
  }

  var lines: List<Text> = ["copied: {reason}"]
  if rival is some(other) { lines.push("dropped the spare's caption {other.quoted()}") }
  (0, lines)
}

fn Model.interrupt_edit(edit self, town: Town, is_renamed: Bool) {
  (some(scan), some(entry)) = (@own.file, @own.entry()) else return
  if not @own.can_edit() { return }
  intended = scan.version.edited(town, entry)
  @own.filing = :valid(Entry { ..entry, version: scan.version, intended })
  if is_renamed { @own.file = Scan { version: intended } }
}

fn Holding.is_in(self, folder: Str) -> Bool {
  read_file_bytes("{folder}/a.scan") == @file.map(scan => scan.bytes())
    and read_file_bytes("{folder}/.recaption/a.scan") == @filing.bytes()
}

fn Holding.put_in(self, folder: Str) {
  files = [("a.scan", @file.map(scan => scan.bytes())), (".recaption/a.scan", @filing.bytes())]
  for (name, wanted) in files {
    path = "{folder}/{name}"
    if read_file_bytes(path) == wanted { continue }
    if wanted is some(bytes) { write_file(path, bytes) } else { remove_file(path) }
  }
}

fn Model.write(self) {
  @own.put_in("c")
  for spare in Spare.all { @spares[Int(spare)].put_in(spare.name) }
}

// Expects the disk to be as the model says, and the audit to name the model's mismatches.
fn Model.check(self) {
  expect @own.is_in("c")
  expect Spare.all.all(spare => @spares[Int(spare)].is_in(spare.name))

  audit = recaption("audit")
  var classes = audit.stdout.lines().filter_map(line => line.split_text(": ").get(1))
  classes.dedup()
  expect classes.join(", ") == @own.classes().join(", ")
  expect audit.exit_code == if @own.is_gone() { 2 } else if classes.is_empty() { 0 } else { 1 }
}

fn repair_command(is_named: Bool) -> Str {
  if is_named { "repair --spare s --spare t a.scan" } else { "repair --spare s --spare t" }
}

fn enroll_command(is_one_block: Bool) -> Text {
  "enroll --block-size {block_size_for(is_one_block)}"
}

fn Model.refresh_command(self, spare: Spare, overrule: Bool) -> Text {
  start = if @spares[Int(spare)].is_gone() { "--new" } else { "" }
  "{spare.name} refresh --from c {start} {if overrule { "--overrule a.scan" } else { "" }}"
}

// A random history draws its stops from this many file operations. No command here has more.
const max_operations = 260

// An earlier kill may have left changes, in any of the folders, that a power cut would undo too.
fn prepare_for(stop: Stop) {
  if stop != :power_cut { return }
  main_host().run_function(
    () => for folder in ["c", "s", "t"] {
      io.sync_tree("./{folder}") catch e { panic("{e}") }
    }
  )
}

// Stops a command before a random file operation. Returns false if it had ended by then.
fn stop_at_random(stop: Stop, command: Str) -> Bool {
  prepare_for(stop)
  stop_at(1 + Sim.below(max_operations), stop, command) is none
}

// Tries each way of stopping a command, before each file operation. Returns false if it had ended.
fn stop_in_each_way(command: Str) -> Bool {
  expect count_operations(command) < max_operations
  stop = each(Stop.all)
  prepare_for(stop)
  stop_anywhere(stop, command) is none
}

// Whatever the model's steps are, and wherever they stop, no command gets another program blamed.
fn Model.check_blame(self) {
  outside = "outside caption change"
  if not @stages[0].classes().has(outside) {
    expect not recaption("audit").stdout.contains(outside)
  }
}

fn Holding.captions(self) -> List<Version> {
  [@valid_caption(), @entry()?.version, @entry()?.intended].filter_map(found => found)
}

// Wherever a repair stops, it has started no edit, and has brought in no caption unless the
// collection had none.
fn Model.check_intrusions(self) {
  before = @stages[0]
  if not before.classes().has("interrupted edit") {
    expect not recaption("audit").stdout.contains("interrupted edit")
  }

  had = before.captions()
  if not had.is_empty() { expect @own.captions().all(version => had.has(version)) }
}

// Unless a repair completes an edit, it keeps or prints the captions that the collection had.
fn Model.check_losses(self, output: Str) {
  before = @stages[0]
  kept = @own.captions()
  intended = before.entry()?.intended
  if intended is not none and intended == @own.valid_caption() { return }

  latest = before.valid_caption() else before.entry()?.version
  for version in [latest, intended].filter_map(found => found) {
    expect kept.has(version) or output.contains(version.quoted())
  }
}

// A repair that needed the spares, and succeeded, ends by naming their highest revision if that's
// above the master's. No other repair names one.
fn Model.check_mention(self, output: Str) {
  has_looked = @stages[0].classes().any(class => class != "interrupted edit")
  lines = output.lines()
  mentions = lines.count(line => line.contains("kept its own caption"))
  if has_looked
      and @own.classes().is_empty()
      and (@highest_in_spares(), @own.valid_caption()) is (some(highest), some(kept))
      and highest.revision > kept.revision {
    quoted = highest.quoted()
    expect lines[lines.size - 2] == "a.scan: kept its own caption, though a spare has {quoted}"
    expect mentions == 1
  } else {
    expect mentions == 0
  }
}

// Expects the collection to be in one of the command's stages, and goes on from that one.
fn Model.find_stage(edit self) {
  stage = @stages.first_where(stage => stage.is_in("c"))
  expect stage is not none
  @own = stage else @own
}

fn Model.check_refresh(edit self, spare: Spare, overrule: Bool, command: Str) {
  // The refresh comes first, since after a kill a simulation may end any command with a power cut.
  result = run_command(command)
  audit = recaption("audit").stdout
  (exit_code, lines) = @refresh(spare, overrule)
  expect result.exit_code == exit_code
  expect result.stdout.lines().filter_map(line => line.strip_prefix("a.scan: ")).join("\n")
    == (
      audit.lines().filter_map(line => line.strip_prefix("a.scan: ")).map(line => "{line}") + lines
    ).join("\n")
}

// Returns the audit's lines about damage and outside changes.
fn blame_in(folder: Str) -> List<Text> {
  audit = run_command("{folder} audit").stdout
  audit.lines()
    .filter(line => line.contains(": damage: ") or line.contains(": outside caption change: "))
    .map(line => "{line}")
}

fn version_of(caption: Caption) -> Version {
  Version { revision: caption.revision, text: caption.text.utf8_lossy() }
}

fn filing_in(folder: Str) -> Filing {
  bytes = read_file_bytes("{folder}/.recaption/a.scan") else return :lost
  saved = record.decode(bytes) catch _ { return :decayed }
  :valid(Entry {
    version: version_of(saved.caption),
    intended: saved.intended.map(caption => version_of(caption)),
    is_one_block: saved.picture.blocks.size == 1,
  })
}

// Calls `stop`, which runs a part of a refresh. The spare then has the old file or the new one, and
// its audit blames nothing new. The model goes on from whichever record it has.
fn Model.check_stopped_refresh(edit self, spare: Spare, overrule: Bool, stop: fn()) {
  before = copy @spares[Int(spare)]
  blamed = blame_in(spare.name)
  _ = @refresh(spare, overrule)
  stop()
  expect blame_in(spare.name).all(line => blamed.has(line))

  edit holding = @spares[Int(spare)]
  holding.filing = filing_in(spare.name)
  if not holding.is_in(spare.name) { holding.file = before.file }
  expect holding.is_in(spare.name)
}

// Applies the event to the model and to the machine.
fn Model.play(edit self, event: Event) {
  @stages = [@own]
  match event {
    :edit_caption(town) =>
      expect recaption("edit a.scan {town.name}").exit_code == @edit_caption(town)
    :repair(is_named) => {
      result = recaption(repair_command(is_named))
      expect result.exit_code == @repair(is_named)
      @check_losses(result.stdout)
      @check_mention(result.stdout)
    }
    :stop_edit(town, stop) => {
      _ = @edit_caption(town)
      if stop_at_random(stop, "c edit a.scan {town.name}") { @find_stage() }
    }
    :stop_repair(stop, is_named) => {
      _ = @repair(is_named)
      if stop_at_random(stop, "c {repair_command(is_named)}") { @find_stage() }
    }
    :refresh(spare, overrule) => @check_refresh(spare, overrule, @refresh_command(spare, overrule))
    :stop_refresh(spare, stop, overrule) => {
      command = @refresh_command(spare, overrule)
      @check_stopped_refresh(spare, overrule, () => _ = stop_at_random(stop, command))
    }
    :change_block_size(is_one_block) => {
      result = recaption(enroll_command(is_one_block))
      expect (result.exit_code, result.stdout) == @enroll(is_one_block)
    }
    :stop_block_size_change(stop, is_one_block) => {
      _ = @enroll(is_one_block)
      if stop_at_random(stop, "c {enroll_command(is_one_block)}") { @find_stage() }
    }
    :interrupt_edit(town, is_renamed) => @interrupt_edit(town, is_renamed)
    :suffer(mishap) => @own.suffer(mishap)
    :suffer_in_spare(spare, mishap) => @spares[Int(spare)].suffer(mishap)
    :back_up(spare, with_record) => @spares[Int(spare)].copy_from(@own, with_record)
    :put_back(spare, with_record) => @own.copy_from(@spares[Int(spare)], with_record)
  }

  is_command = event is :edit_caption(_) | :repair(_) | :stop_edit(_, _) | :stop_repair(_, _)
    or event is :change_block_size(_) | :stop_block_size_change(_, _)
  is_refresh = event is :refresh(_, _) | :stop_refresh(_, _, _)
  if is_command { @check_blame() } else if not is_refresh { @write() }
  if event is :repair(_) | :stop_repair(_, _) { @check_intrusions() }
  @check()
}

// Plays the history on `with_master`'s collection. At first only the spare s has a record.
fn model_after(history: [Event]) -> Model {
  version = Version { revision: 2, text: "Delft" }
  own = Holding { file: Scan { version }, filing: :valid(Entry { version }) }
  var model = Model { own, spares: [own, Holding { ..own, filing: :lost }] }
  model.write()
  for event in history { model.play(event) }
  model
}

test "any history matches the model" (history: History) with scenarios {
  set_time_limit(120s)
  with_master(() => _ = model_after(history + [Event.repair(false)]))
}

// Chooses what one folder loses of its file, and of its record.
fn each_loss() -> List<Mishap> {
  of_file: Mishap? = each(none, :lose_file, :decay_caption, :decay_block(1))
  of_record: Mishap? = each(none, :lose_record, :decay_record)
  [of_file, of_record].filter_map(mishap => mishap)
}

// A random history seldom loses this much at once.
test "any loss in both the collection and a spare matches the model" with scenarios {
  set_time_limit(120s)
  with_master(() => {
    var history: List<Event> = [:suffer_in_spare(:t, each(:lose_file, :change_outside(:leiden)))]
    for mishap in each_loss() { history.push(:suffer_in_spare(:s, mishap)) }
    for mishap in each_loss() { history.push(:suffer(mishap)) }
    _ = model_after(history + [Event.repair(each(false, true))])
  })
}

test "a file with a bad header, a bad caption and bad blocks matches the model" with scenarios {
  with_master(() => {
    var mishaps: List<Mishap> = [:decay_header, :decay_caption]
    for index in 0..each(0..=3) { mishaps.push(:decay_block(index)) }
    var history: List<Event> = [:change_block_size(each(false, true))]
    if each(false, true) {
      history += mishaps.map(mishap => Event.suffer(mishap)) + [Event.repair(false)]
    } else {
      spare = each(Spare.all)
      history += mishaps.map(mishap => Event.suffer_in_spare(spare, mishap))
      history.push(:refresh(spare, each(false, true)))
    }

    _ = model_after(history)
  })
}

// Between them, these take a repair down each of its paths.
const troubles: List<List<Event>> = [
  [:interrupt_edit(:gouda, false)],
  [:interrupt_edit(:gouda, true)],
  [:interrupt_edit(:gouda, false), :suffer(:decay_block(1))],
  [:interrupt_edit(:gouda, true), :suffer(:decay_block(1))],
  [:interrupt_edit(:gouda, true), :suffer(:decay_caption)],
  [:interrupt_edit(:gouda, false), :suffer(:change_outside(:leiden))],
  [:edit_caption(:gouda), :put_back(:s, false)],
  [:edit_caption(:gouda), :suffer(:lose_file)],
  [:suffer(:change_outside(:leiden)), :suffer(:decay_block(0))],
  [:suffer_in_spare(:t, :change_outside(:leiden)), :suffer(:decay_block(0))],
  [:suffer_in_spare(:t, :change_outside(:leiden)), :suffer(:lose_record)],
  [:edit_caption(:gouda), :suffer(:lose_record), :suffer(:decay_block(3))],
  [:edit_caption(:gouda), :back_up(:t, true), :suffer(:decay_record), :suffer(:lose_file)],
  [:edit_caption(:gouda), :back_up(:t, true), :suffer(:lose_record), :suffer(:lose_file)],
]

test "wherever a repair is stopped, the next one ends as it would have" with scenarios {
  set_time_limit(120s)
  with_master(() => {
    var model = model_after(each(troubles))
    model.stages = [model.own]
    is_named = model.own.is_gone()
    expect model.repair(is_named) == 0
    unstopped = copy model.own

    if stop_in_each_way("c {repair_command(is_named)}") {
      model.find_stage()
      model.check_blame()
      model.check_intrusions()
    }

    model.play(:repair(is_named))
    power_loss()
    expect unstopped.is_in("c")
  })
}

test "a new block size after any trouble matches the model, and so does the repair" with scenarios {
  with_master(() => {
    history = if each(false, true) {
      copy each(troubles)
    } else {
      each_loss().map(mishap => Event.suffer(mishap))
    }

    _ = model_after(history + [Event.change_block_size(true), Event.repair(true)])
  })
}

test "a refresh after any loss in the spare matches the model" with scenarios {
  set_time_limit(120s)
  with_master(() => {
    var history = List<Event>()
    if each(false, true) { history.push(:edit_caption(:gouda)) }
    if each(false, true) { history.push(:suffer_in_spare(:s, :change_outside(:leiden))) }
    for mishap in each_loss() { history.push(:suffer_in_spare(:s, mishap)) }
    _ = model_after(history + [Event.refresh(:s, each(false, true))])
  })
}

// Between them, these take a refresh of the spare s down each of its paths. The last four leave it
// with a caption that has to be overruled.
const stale_spares: List<List<Event>> = [
  [:edit_caption(:gouda)],
  [:suffer_in_spare(:s, :lose_file), :suffer_in_spare(:s, :lose_record)],
  [:suffer_in_spare(:s, :decay_block(1))],
  [:edit_caption(:gouda), :suffer_in_spare(:s, :lose_file)],
  [:suffer_in_spare(:s, :lose_file), :suffer_in_spare(:s, :decay_record)],
  [:suffer_in_spare(:s, :decay_block(1)), :suffer_in_spare(:s, :lose_record)],
  [
    :edit_caption(:gouda),
    :suffer(:lose_record),
    :repair(false),
    :suffer_in_spare(:s, :decay_block(1)),
  ],
  [:interrupt_edit(:gouda, true), :back_up(:s, true), :edit_caption(:leiden)],
  [:edit_caption(:gouda), :back_up(:s, false)],
  [:edit_caption(:gouda), :suffer_in_spare(:s, :change_outside(:leiden))],
  [:back_up(:t, true), :edit_caption(:gouda), :back_up(:s, true), :put_back(:t, true)],
  [
    :back_up(:t, true),
    :edit_caption(:gouda),
    :back_up(:s, true),
    :put_back(:t, true),
    :edit_caption(:leiden),
  ],
  [
    :back_up(:t, true),
    :edit_caption(:gouda),
    :back_up(:s, true),
    :put_back(:t, true),
    :suffer_in_spare(:s, :lose_file),
  ],
]

// Calls `stop` with the command that refreshes a stale spare, and then runs that command again.
fn finish_stopped_refresh(stop: fn(Str)) {
  at = each(0..stale_spares.size)
  overrule = at >= stale_spares.size - 4
  var model = model_after(stale_spares[at])
  command = model.refresh_command(:s, overrule)
  model.check_stopped_refresh(:s, overrule, () => stop(command))
  model.check_refresh(:s, overrule, command)
  lose_unsynced()
  expect model.own.is_in("c") and model.own.is_in("s")
  expect read_file_bytes("s/.recaption-draft") is none
}

test "wherever a refresh is stopped, the next one finishes the job" with scenarios {
  set_time_limit(240s)
  with_master(() => finish_stopped_refresh(command => _ = stop_in_each_way(command)))
}

test "whatever fails during a refresh, the next one finishes the job" with scenarios {
  set_time_limit(240s)
  with_master(() => finish_stopped_refresh(command => { _ = simulate(() => run_command(command)) }))
}

test "a power cut doesn't take back the record that a killed refresh left for the next"
    with scenarios {
  set_time_limit(240s)
  with_master(() => {
    overrule = each(false, true)
    var model = model_after(stale_spares[if overrule { stale_spares.size - 2 } else { 0 }])
    command = model.refresh_command(:s, overrule)
    before = copy model.spares[0]

    // The kill comes as soon as the record has changed, and so before that's synced.
    var operation = 1
    while before.is_in("s") {
      expect stop_at(operation, :kill, command) is none
      operation += 1
    }

    _ = stop_anywhere(:kill, command)

    // The file's name reaches the disk, and nothing else that wasn't synced does.
    main_host().run_function(() => io.sync("s") catch e { panic("{e}") })
    lose_unsynced()
    expect blame_in("s").is_empty()
  })
}
