// Stops each kind of repair and of refresh at each file operation, and then runs it again.
import io
import server/scenarios { main_host, power_loss, read_file_bytes, run_command }
import ./driver {
  blame_in, check_blame, check_intrusions, check_refresh, check_stopped_refresh, find_stage, is_in,
  model_after, play, refresh_command, repair_command, stop_in_each_way, troubles,
}
import ./model { Event }
import ./museum { with_master }
import ./stopping { lose_unsynced, stop_anywhere, stop_at }

test "wherever a repair is stopped, the next one ends as it would have" with scenarios {
  set_time_limit(120s)
  with_master(() => {
    var model = model_after(each(troubles))
    model.stages = [model.own]
    is_named = model.own.is_gone()
    expect model.repair(is_named) == 0
    unstopped = copy model.own

    if stop_in_each_way(repair_command(is_named)) {
      find_stage(edit model)
      check_blame(model)
      check_intrusions(model)
    }

    play(edit model, :repair(is_named))
    power_loss()
    expect is_in(unstopped, "c")
  })
}

const one_edit_behind: List<Event> = [:edit_caption(:gouda)]

// The spare s keeps an edit that the collection loses, when an old copy is put back.
const one_edit_ahead: List<Event> = [
  :back_up(:t, true),
  :edit_caption(:gouda),
  :back_up(:s, true),
  :put_back(:t, true),
]

// The spare s and the collection have different captions of the same revision.
const edited_apart: List<Event> = one_edit_ahead + [Event.edit_caption(:leiden)]

// Between them, these and `rival_spares` take a refresh of the spare s down each of its paths.
const stale_spares: List<List<Event>> = [
  one_edit_behind,
  [:suffer_in_spare(:s, :lose_file), :suffer_in_spare(:s, :lose_record)],
  [:suffer_in_spare(:s, :decay_block(1))],
  [:edit_caption(:gouda), :suffer_in_spare(:s, :lose_file)],
  [:suffer_in_spare(:s, :lose_file), :suffer_in_spare(:s, :decay_record)],
  [:suffer_in_spare(:s, :decay_block(1)), :suffer_in_spare(:s, :lose_record)],
  [
    :edit_caption(:gouda),
    :suffer(:lose_record),
    :repair(false),
    :suffer_in_spare(:s, :decay_block(1)),
  ],
  [:interrupt_edit(:gouda, true), :back_up(:s, true), :edit_caption(:leiden)],
  [:edit_caption(:gouda), :back_up(:s, false)],
]

// These leave the spare s with a caption that has to be overruled.
const rival_spares: List<List<Event>> = [
  [:edit_caption(:gouda), :suffer_in_spare(:s, :change_outside(:leiden))],
  one_edit_ahead,
  edited_apart,
  one_edit_ahead + [Event.suffer_in_spare(:s, :lose_file)],
]

// Calls `stop` with the command that refreshes a stale spare, and then runs that command again.
fn finish_stopped_refresh(stop: fn(Str)) {
  overrule = each(false, true)
  var model = model_after(if overrule { each(rival_spares) } else { each(stale_spares) })
  command = refresh_command(model, :s, overrule)
  check_stopped_refresh(edit model, :s, overrule, () => stop(command))
  check_refresh(edit model, :s, overrule, command)
  lose_unsynced()
  expect is_in(model.own, "c") and is_in(model.own, "s")
  expect read_file_bytes("s/.recaption-draft") is none
}

test "wherever a refresh is stopped, the next one finishes the job" with scenarios {
  set_time_limit(240s)
  with_master(() => finish_stopped_refresh(command => _ = stop_in_each_way(command)))
}

test "whatever fails during a refresh, the next one finishes the job" with scenarios {
  set_time_limit(240s)
  with_master(() => finish_stopped_refresh(command => { _ = simulate(() => run_command(command)) }))
}

test "a power cut doesn't take back the record that a killed refresh left for the next"
    with scenarios {
  set_time_limit(240s)
  with_master(() => {
    overrule = each(false, true)
    var model = model_after(if overrule { edited_apart } else { one_edit_behind })
    command = refresh_command(model, :s, overrule)
    before = copy model.spares[0]

    // The kill comes as soon as the record has changed, and so before that's synced.
    var operation = 1
    while is_in(before, "s") {
      expect stop_at(operation, :kill, command) is none
      operation += 1
    }

    _ = stop_anywhere(:kill, command)

    // The file's name reaches the disk, and nothing else that wasn't synced does.
    main_host().run_function(() => io.sync("s") catch e { panic("{e}") })
    lose_unsynced()
    expect blame_in("s").is_empty()
  })
}
