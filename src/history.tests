// Compares the program with the model, on random histories and on those that chance seldom finds.
import server/scenarios
import ./driver { model_after, troubles }
import ./model { Event, Mishap, Spare }
import ./museum { with_master }

type History = List<Event> where it.size <= 25

test "any history matches the model" (history: History) with scenarios {
  set_time_limit(120s)
  with_master(() => _ = model_after(history + [Event.repair(false)]))
}

// Chooses what one folder loses of its file, and of its record.
fn each_loss() -> List<Mishap> {
  of_file: Mishap? = each(none, :lose_file, :decay_caption, :decay_block(1))
  of_record: Mishap? = each(none, :lose_record, :decay_record)
  [of_file, of_record].filter_map(mishap => mishap)
}

// A random history seldom loses this much at once.
test "any loss in both the collection and a spare matches the model" with scenarios {
  set_time_limit(120s)
  with_master(() => {
    var history: List<Event> = [:suffer_in_spare(:t, each(:lose_file, :change_outside(:leiden)))]
    for mishap in each_loss() { history.push(:suffer_in_spare(:s, mishap)) }
    for mishap in each_loss() { history.push(:suffer(mishap)) }
    _ = model_after(history + [Event.repair(each(false, true))])
  })
}

test "a file with a bad header, a bad caption and bad blocks matches the model" with scenarios {
  with_master(() => {
    var mishaps: List<Mishap> = [:decay_header, :decay_caption]
    for index in 0..each(0..=3) { mishaps.push(:decay_block(index)) }
    var history: List<Event> = [:change_block_size(each(false, true))]
    if each(false, true) {
      history += mishaps.map(mishap => Event.suffer(mishap)) + [Event.repair(false)]
    } else {
      spare = each(Spare.all)
      history += mishaps.map(mishap => Event.suffer_in_spare(spare, mishap))
      history.push(:refresh(spare, each(false, true)))
    }

    _ = model_after(history)
  })
}

test "a new block size after any trouble matches the model, and so does the repair" with scenarios {
  with_master(() => {
    history = if each(false, true) {
      copy each(troubles)
    } else {
      each_loss().map(mishap => Event.suffer(mishap))
    }

    _ = model_after(history + [Event.change_block_size(true), Event.repair(true)])
  })
}

test "a refresh after any loss in the spare matches the model" with scenarios {
  set_time_limit(120s)
  with_master(() => {
    var history = List<Event>()
    if each(false, true) { history.push(:edit_caption(:gouda)) }
    if each(false, true) { history.push(:suffer_in_spare(:s, :change_outside(:leiden))) }
    for mishap in each_loss() { history.push(:suffer_in_spare(:s, mishap)) }
    _ = model_after(history + [Event.refresh(:s, each(false, true))])
  })
}
