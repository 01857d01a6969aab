// Plays events on both the model and the simulated machine, and checks that they agree.
import io
import sim
import server/scenarios { main_host, read_file_bytes, remove_file, run_command, write_file }
import ./container { Caption }
import ./model { Entry, Event, Filing, Holding, Model, Scan, Spare, Version, block_size_for }
import ./museum { recaption }
import ./record
import ./stopping { Stop, count_operations, stop_anywhere, stop_at }

pub fn is_in(holding: Holding, folder: Str) -> Bool {
  read_file_bytes("{folder}/a.scan") == holding.file.map(scan => scan.bytes())
    and read_file_bytes("{folder}/.recaption/a.scan") == holding.filing.bytes()
}

fn put_in(holding: Holding, folder: Str) {
  files = [
    ("a.scan", holding.file.map(scan => scan.bytes())),
    (".recaption/a.scan", holding.filing.bytes()),
  ]
  for (name, wanted) in files {
    path = "{folder}/{name}"
    if read_file_bytes(path) == wanted { continue }
    if wanted is some(bytes) { write_file(path, bytes) } else { remove_file(path) }
  }
}

fn write_all(model: Model) {
  put_in(model.own, "c")
  for spare in Spare.all { put_in(model.spares[Int(spare)], spare.name) }
}

// Expects the disk to be as the model says, and the audit to name the model's mismatches.
fn check_disk(model: Model) {
  expect is_in(model.own, "c")
  expect Spare.all.all(spare => is_in(model.spares[Int(spare)], spare.name))

  audit = recaption("audit")
  var classes = audit.stdout.lines().filter_map(line => line.split_text(": ").get(1))
  classes.dedup()
  expect classes.join(", ") == model.own.classes().join(", ")
  expect audit.exit_code == if model.own.is_gone() { 2 } else if classes.is_empty() { 0 } else { 1 }
}

pub fn repair_command(is_named: Bool) -> Str {
  if is_named { "c repair --spare s --spare t a.scan" } else { "c repair --spare s --spare t" }
}

fn enroll_command(is_one_block: Bool) -> Text {
  "c enroll --block-size {block_size_for(is_one_block)}"
}

pub fn refresh_command(model: Model, spare: Spare, overrule: Bool) -> Text {
  start = if model.spares[Int(spare)].is_gone() { "--new" } else { "" }
  "{spare.name} refresh --from c {start} {if overrule { "--overrule a.scan" } else { "" }}"
}

// A random history draws its stops from this many file operations. No command here has more.
const max_operations = 260

// An earlier kill may have left changes, in any of the folders, that a power cut would undo too.
fn prepare_for(stop: Stop) {
  if stop != :power_cut { return }
  main_host().run_function(
    () => for folder in ["c", "s", "t"] {
      io.sync_tree("./{folder}") catch e { panic("{e}") }
    }
  )
}

// Stops a command before a random file operation. Returns false if it had ended by then.
fn stop_at_random(stop: Stop, command: Str) -> Bool {
  prepare_for(stop)
  stop_at(1 + Sim.below(max_operations), stop, command) is none
}

// Tries each way of stopping a command, before each file operation. Returns false if it had ended.
pub fn stop_in_each_way(command: Str) -> Bool {
  expect count_operations(command) < max_operations
  stop = each(Stop.all)
  prepare_for(stop)
  stop_anywhere(stop, command) is none
}

// Whatever the model's steps are, and wherever they stop, no command gets another program blamed.
pub fn check_blame(model: Model) {
  outside = "outside caption change"
  if not model.stages[0].classes().has(outside) {
    expect not recaption("audit").stdout.contains(outside)
  }
}

fn captions_in(holding: Holding) -> List<Version> {
  entry = holding.entry()
  [holding.valid_caption(), entry?.version, entry?.intended].filter_map(found => found)
}

// Wherever a repair stops, it has started no edit, and has brought in no caption unless the
// collection had none.
pub fn check_intrusions(model: Model) {
  before = model.stages[0]
  if not before.classes().has("interrupted edit") {
    expect not recaption("audit").stdout.contains("interrupted edit")
  }

  had = captions_in(before)
  if not had.is_empty() {
    expect captions_in(model.own).all(version => had.has(version))
  }
}

// Unless a repair completes an edit, it keeps or prints the captions that the collection had.
fn check_losses(model: Model, output: Str) {
  before = model.stages[0]
  kept = captions_in(model.own)
  intended = before.entry()?.intended
  if intended is not none and intended == model.own.valid_caption() { return }

  latest = before.valid_caption() else before.entry()?.version
  for version in [latest, intended].filter_map(found => found) {
    expect kept.has(version) or output.contains(version.quoted())
  }
}

// A repair that needed the spares, and succeeded, ends by naming their highest revision if that's
// above the master's. No other repair names one.
fn check_mention(model: Model, output: Str) {
  has_looked = model.stages[0].classes().any(class => class != "interrupted edit")
  lines = output.lines()
  mentions = lines.count(line => line.contains("kept its own caption"))
  if has_looked
      and model.own.classes().is_empty()
      and (model.highest_in_spares(), model.own.valid_caption()) is (some(highest), some(kept))
      and highest.revision > kept.revision {
    quoted = highest.quoted()
    expect lines[lines.size - 2] == "a.scan: kept its own caption, though a spare has {quoted}"
    expect mentions == 1
  } else {
    expect mentions == 0
  }
}

// Expects the collection to be in one of the command's stages, and goes on from that one.
pub fn find_stage(edit model: Model) {
  stage = model.stages.first_where(stage => is_in(stage, "c"))
  expect stage is not none
  model.own = stage else model.own
}

pub fn check_refresh(edit model: Model, spare: Spare, overrule: Bool, command: Str) {
  // The refresh comes first, since after a kill a simulation may end any command with a power cut.
  result = run_command(command)
  audit = recaption("audit").stdout
  (exit_code, lines) = model.refresh(spare, overrule)
  expect result.exit_code == exit_code
  expect result.stdout.lines().filter_map(line => line.strip_prefix("a.scan: ")).join("\n")
    == (
      audit.lines().filter_map(line => line.strip_prefix("a.scan: ")).map(line => "{line}") + lines
    ).join("\n")
}

// Returns the audit's lines about damage and outside changes.
pub fn blame_in(folder: Str) -> List<Text> {
  audit = run_command("{folder} audit").stdout
  audit.lines()
    .filter(line => line.contains(": damage: ") or line.contains(": outside caption change: "))
    .map(line => "{line}")
}

fn version_of(caption: Caption) -> Version {
  Version { revision: caption.revision, text: caption.text.utf8_lossy() }
}

fn filing_in(folder: Str) -> Filing {
  bytes = read_file_bytes("{folder}/.recaption/a.scan") else return :lost
  saved = record.decode(bytes) catch _ { return :decayed }
  :valid(Entry {
    version: version_of(saved.caption),
    intended: saved.intended.map(caption => version_of(caption)),
    is_one_block: saved.picture.blocks.size == 1,
  })
}

// Calls `stop`, which runs a part of a refresh. The spare then has the old file or the new one, and
// its audit blames nothing new. The model goes on from whichever record it has.
pub fn check_stopped_refresh(edit model: Model, spare: Spare, overrule: Bool, stop: fn()) {
  before = copy model.spares[Int(spare)]
  blamed = blame_in(spare.name)
  _ = model.refresh(spare, overrule)
  stop()
  expect blame_in(spare.name).all(line => blamed.has(line))

  edit holding = model.spares[Int(spare)]
  holding.filing = filing_in(spare.name)
  if not is_in(holding, spare.name) { holding.file = before.file }
  expect is_in(holding, spare.name)
}

// Applies the event to the model and to the machine.
pub fn play(edit model: Model, event: Event) {
  model.stages = [model.own]
  match event {
    :edit_caption(town) =>
      expect recaption("edit a.scan {town.name}").exit_code == model.edit_caption(town)
    :repair(is_named) => {
      result = run_command(repair_command(is_named))
      expect result.exit_code == model.repair(is_named)
      check_losses(model, result.stdout)
      check_mention(model, result.stdout)
    }
    :stop_edit(town, stop) => {
      _ = model.edit_caption(town)
      if stop_at_random(stop, "c edit a.scan {town.name}") { find_stage(edit model) }
    }
    :stop_repair(stop, is_named) => {
      _ = model.repair(is_named)
      if stop_at_random(stop, repair_command(is_named)) { find_stage(edit model) }
    }
    :refresh(spare, overrule) =>
      check_refresh(edit model, spare, overrule, refresh_command(model, spare, overrule))
    :stop_refresh(spare, stop, overrule) => {
      command = refresh_command(model, spare, overrule)
      check_stopped_refresh(edit model, spare, overrule, () => _ = stop_at_random(stop, command))
    }
    :change_block_size(is_one_block) => {
      result = run_command(enroll_command(is_one_block))
      expect (result.exit_code, result.stdout) == model.enroll(is_one_block)
    }
    :stop_block_size_change(stop, is_one_block) => {
      _ = model.enroll(is_one_block)
      if stop_at_random(stop, enroll_command(is_one_block)) { find_stage(edit model) }
    }
    :interrupt_edit(town, is_renamed) => model.interrupt_edit(town, is_renamed)
    :suffer(mishap) => model.own.suffer(mishap)
    :suffer_in_spare(spare, mishap) => model.spares[Int(spare)].suffer(mishap)
    :back_up(spare, with_record) => model.spares[Int(spare)].copy_from(model.own, with_record)
    :put_back(spare, with_record) => model.own.copy_from(model.spares[Int(spare)], with_record)
  }

  is_command = event is :edit_caption(_) | :repair(_) | :stop_edit(_, _) | :stop_repair(_, _)
    or event is :change_block_size(_) | :stop_block_size_change(_, _)
  is_refresh = event is :refresh(_, _) | :stop_refresh(_, _, _)
  if is_command { check_blame(model) } else if not is_refresh { write_all(model) }
  if event is :repair(_) | :stop_repair(_, _) { check_intrusions(model) }
  check_disk(model)
}

// Plays the history on `with_master`'s collection. At first only the spare s has a record.
pub fn model_after(history: [Event]) -> Model {
  version = Version { revision: 2, text: "Delft" }
  own = Holding { file: Scan { version }, filing: :valid(Entry { version }) }
  var model = Model { own, spares: [own, Holding { ..own, filing: :lost }] }
  write_all(model)
  for event in history { play(edit model, event) }
  model
}

// Between them, these take a repair down each of its paths.
pub const troubles: List<List<Event>> = [
  [:interrupt_edit(:gouda, false)],
  [:interrupt_edit(:gouda, true)],
  [:interrupt_edit(:gouda, false), :suffer(:decay_block(1))],
  [:interrupt_edit(:gouda, true), :suffer(:decay_block(1))],
  [:interrupt_edit(:gouda, true), :suffer(:decay_caption)],
  [:interrupt_edit(:gouda, false), :suffer(:change_outside(:leiden))],
  [:edit_caption(:gouda), :put_back(:s, false)],
  [:edit_caption(:gouda), :suffer(:lose_file)],
  [:suffer(:change_outside(:leiden)), :suffer(:decay_block(0))],
  [:suffer_in_spare(:t, :change_outside(:leiden)), :suffer(:decay_block(0))],
  [:suffer_in_spare(:t, :change_outside(:leiden)), :suffer(:lose_record)],
  [:edit_caption(:gouda), :suffer(:lose_record), :suffer(:decay_block(3))],
  [:edit_caption(:gouda), :back_up(:t, true), :suffer(:decay_record), :suffer(:lose_file)],
  [:edit_caption(:gouda), :back_up(:t, true), :suffer(:lose_record), :suffer(:lose_file)],
]
