// The oven's task. It takes each load from the queue, runs it, and tells the record and the
// specimens how it went. Whether a load may start is decided in `run_load` alone.
import ./devices { Oven, Status }
import ./ledger { LoadEntry, Outcome }
import ./oven_queue { Room }
import ./rack { Load }
import ./record { Record }
import ./specimen { Firing }
import ./stop

// Asks about a load that an earlier run left unconfirmed. Call this before `serve`.
pub fn confirm(job: Str, load: Load, time_limit: Duration) {
  claim before run_load(sent_job, sent, _, _) { sent_job == job and sent == load }

  // The earlier run may have started it, even if the oven now only says that it's busy.
  claim before Room.unload(unloaded, firing) {
    unloaded == load and last run_load returned said and firing == (said else :unconfirmed)
  }

  claim last run_load returned some(:zero_field | :stray_field) or Room.close called

  end_load(load, run_load(job, load, :earlier_run, time_limit) else :unconfirmed)
}

// Runs until the queue is closed, this task is canceled or the oven can't be trusted.
pub fn serve(time_limit: Duration) {
  // Each load comes from the rack while the queue is open, and goes in the oven once.
  claim before run_load(_, load, _, _) {
    last Room.is_open returned true
      and last Room.take_load returned some(load)
      and after run_load(_, _, _, _) returned _ { Room.is_open called and Room.take_load called }
  }

  // The record is given the load first, just as it's sent.
  claim before run_load(job, load, _, _) {
    last Record.add(entry) returned _
      and entry == :load(LoadEntry { job, celsius: load.step, specimens: load.specimens })
  }

  // Its specimens are told how that load went.
  claim before Room.unload(load, firing) { last run_load(_, load) returned firing }

  // A load that overheats, isn't confirmed or never starts closes the queue before another is
  // taken.
  claim before Room.is_open() {
    after run_load(_, _, _, _) returned none | some(:overheated | :unconfirmed) {
      Room.close called
    }
  }

  while not stop.has_come() and Room.is_open() {
    if Room.take_load() is some(load) {
      job = devices.new_job()
      Record.add(:load(LoadEntry { job, celsius: load.step, specimens: load.specimens }))
      end_load(load, run_load(job, load, :this_run, time_limit))
    } else {
      oven_queue.wait_for_specimens()
    }
  }

  oven_queue.close()
}

spec fn is_busy(reply: Oven.fire) -> Bool { reply is :ok(:busy(_)) | :cut_short(:ok(:busy(_))) }

spec fn firing_in(reply: Oven.fire) -> Firing? {
  if reply is :ok(:finished(said)) | :cut_short(:ok(:finished(said))) { said } else { none }
}

// Whether the oven has refused every call so far, so that none can have started the load.
spec fn was_only_refused() -> Bool {
  every Oven.fire(_, _) returned reply { is_busy(reply) }
}

// Which run took a load from its rack.
type Origin = this_run | earlier_run

// Asks the oven for the load until it ends. If it doesn't end in time, or mustn't be asked for any
// more, this returns none if no call started it, and :unconfirmed if one may have.
fn run_load(job: Str, load: Load, origin: Origin, time_limit: Duration) -> Firing? {
  claim before Oven.fire(_, sent) { sent == load }
  claim before devices.run_job(_, limit, _) { limit == time_limit }

  // It's all one job, so asking again can't heat the load twice.
  claim before Oven.fire(sent, _) { sent == job }

  // All that the record has been given is on disk first.
  claim before Oven.fire(_, _) { last Record.sync returned true }
  claim never uses Record.add

  // A load counts as a firing exactly if some call may have started it.
  claim (result is none) == was_only_refused()
  claim if Record.sync returned false { result is none }

  // It only goes without a call for a reason.
  claim Oven.fire called
    or stop.has_come returned true
    or Record.sync returned false
    or Room.is_open returned false

  // A firing is what the oven said, or :unconfirmed if it never did. No answer is passed over.
  claim Oven.fire never called
    or (last Oven.fire returned reply
      and (result else :unconfirmed) == (firing_in(reply) else :unconfirmed))
  claim before Oven.fire(_, _) {
    every Oven.fire(_, _) returned reply { firing_in(reply) is none }
  }

  // Each call follows its own look for a signal, with no sync or line of the log in between. This
  // claim and the next have to leave out the record's provider, which logs its own failure.
  claim before Oven.fire(_, _) {
    last stop.has_come returned false
      and (after Oven.fire(_, _) returned _ { stop.has_come called })
      and (after Log.line(_) returned _ { stop.has_come called })
      and (after Record.sync() returned _ { stop.has_come called })
  } except [Record]

  // Until a call may have started the load, each needs its own word that the queue is open and the
  // record is safe, from after any wait for the log.
  claim before Oven.fire(_, _) {
    not was_only_refused()
      or (last Room.is_open returned true
        and (after Oven.fire(_, _) returned _ { Room.is_open called and Record.sync called })
        and (after Log.line(_) returned _ { Room.is_open called and Record.sync called }))
  } except [Record]

  // Once it may have started, such trouble doesn't keep it from being followed.
  claim before Record.sync() { was_only_refused() }
  claim before Room.is_open() { was_only_refused() }

  // A load that can't be recorded isn't announced.
  if not Record.sync() { return none }
  announce(load, origin)

  var may_have_started = false
  firing = devices.run_job("oven", time_limit, () => {
    // The log or a busy oven can hold a load up for hours. Only another sync shows that the record
    // is still sound after that, so even the first call needs one.
    if not may_have_started and not (Record.sync() and Room.is_open()) { return none }
    if stop.has_come() { return none }  // This comes last, since a sync can take time.

    status: Status<Firing> = match take Oven.fire(job, load) {
      :ok(said) | :cut_short(:ok(said)) => said
      :timed_out | :canceled | :malformed => :unavailable("it didn't answer")
    }

    if status is not :busy(_) { may_have_started = true }
    status
  })

  if may_have_started { firing else :unconfirmed } else { none }
}

fn announce(load: Load, origin: Origin) {
  match origin {
    // If a run with no record is killed, only these lines show the heat that a specimen has had.
    :this_run => for name in load.specimens {
      Log.line("{name} goes in the oven for {load.step} C")
    }
    :earlier_run => Log.line("oven: asking again about the load for {load.step} C")
  }
}

fn end_load(load: Load, firing: Firing?) {
  // The record gets the same outcome as the specimens, before they do. Only an unconfirmed load has
  // none.
  claim before Record.add(entry) { entry is :outcome(recorded) and recorded.firing == firing }
  claim before Room.unload(_, _) { firing == :unconfirmed or Record.add called }

  if Outcome.all.first_where(known => known.firing == firing) is some(known) {
    Record.add(:outcome(known))
  }

  Log.line("oven: the load for {load.step} C {outcome(firing)}")

  // An oven that ruined one load could ruin the next, and one that never finished may be full.
  if firing is none | some(:overheated | :unconfirmed) { oven_queue.close() }
  Room.unload(load, firing)
}

table outcome(firing: Firing?) -> LogLine {
  some(:zero_field)  => "cooled in zero field"
  some(:stray_field) => "cooled in a stray field"
  some(:overheated)  => "overheated"
  some(:unconfirmed) => "wasn't confirmed"
  none               => "never started"
}
