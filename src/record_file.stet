// The file that holds a record.
must only panic explicitly

import io
import system
import ./ledger { Entry, Ledger }
import ./plan { Plan }
import ./record { Record }
import ./record_text { Contents, Mark, Unusable, header_size }
import ./specimen { MaxFirings }

// It holds the file's lock, which ends with the process however that ends.
pub shared type RecordFile {
  path: Path,
  file: io.File,
  header: List<u8>,  // The file's first line and its size, as this run last left them.
  size: Size,
  end: Mark,
  unsynced: List<u8>,  // The lines that the header doesn't count yet.
  pub readonly ledger: Ledger,
  has_added_steps: Bool,                   // The ledger has steps that `resume` has to write.
  pub readonly failure: io.Error? = none,  // After one, nothing more is written.
}

pub fn check_absent(path: Path) {
  if io.stat_no_follow(path) is not none { fail io.error(path, :exists) }
}

// The file appears whole, and a failure leaves none.
pub fn create(path: Path, plans: [Plan], max_firings: MaxFirings) -> RecordFile {
  claim if succeeds {
    result.ledger.plans == plans and result.ledger.max_firings == max_firings
  }

  text = record_text.new(plans, max_firings)
  {
    io.save_new(path, text, wait: 0s)
    opened = open(path, plans, max_firings)

    // Another run could have resumed it before this one had the lock.
    if opened.end.size != text.size { fail in_use() }
    opened
  } catch io.Error(e) {
    // After these two, the file is another run's.
    if e.reason is not :exists | :busy {
      as_cleanup(() => if io.read(path) == text { io.remove(path) }) catch _ {}
    }

    fail e
  }
}

// Changes nothing yet. Call `resume` once the run is sure to start.
pub fn open(path: Path, plans: [Plan], max_firings: MaxFirings?) -> RecordFile {
  claim if succeeds {
    result.ledger.plans == plans
      and (max_firings is none or result.ledger.max_firings == max_firings)
  }

  // What's read can't be out of date, since no other run can write to it from then on.
  claim before read_text(_) { io.File.lock returned _ }

  file = io.open_to_write(path, create: false)
  file.lock(wait: 0s) catch io.Error { reason: :busy, .. } { fail in_use() }

  // The last run may have been killed before it synced the header, which decides what steps can be
  // added. If the disk is bad, `resume` finds that out.
  _ = Disk.sync(file.handle, false)
  text = read_text(file)
  contents = record_text.contents_for(text, plans, max_firings)

  // The run that created it may have been killed before it synced the name.
  io.sync_parent(path)
  Contents { ledger, has_added_steps, unsynced, end } = take contents
  header = text.first_items(header_size)
  RecordFile { path, file, header, size: text.size, end, unsynced, ledger, has_added_steps }
}

// Cuts off what a crash has torn. Whole lines that weren't synced are cut off too and written
// again, since after a failed sync they read back but never reach the disk.
pub fn RecordFile.resume(edit self) {
  // Unless the record has failed, it has been given any added steps, and has synced them.
  claim if @failure is none and old @has_added_steps {
    last RecordFile.append(_, entry) returned _
      and entry == :plans(old @ledger.plans)
      and after RecordFile.append(_, _) returned _ { Disk.sync returned :done }
  }

  // This comes first, so that a disk with no room fails before any line is cut off.
  @add(:resumed)
  if @failure is not none { return }

  safe_size = Size.of(@end.size - @unsynced.size) else panic("those lines come before the end")
  {
    @file.resize(safe_size)
    @file.write_at(safe_size, @unsynced)
    @size = @end.size
  } catch e {
    @give_up(e)
  }

  @make_safe()

  // These come after a sync, so that they can't lie hidden behind a torn line, and then turn up
  // when a run with other plans writes that line again.
  if @has_added_steps {
    @add(:plans(@ledger.plans))
    @make_safe()
  }
}

fn in_use() -> Unusable { Unusable { problem: "another run is using it" } }

// Takes no lock, so it works during a run.
pub fn read(path: Path, plans: [Plan], max_firings: MaxFirings?) -> Ledger {
  file = io.open(path)

  // The run may have been rewriting the header at that very moment.
  contents = record_text.contents_for(read_text(file), plans, max_firings) catch _ {
    record_text.contents_for(read_text(file), plans, max_firings)
  }

  contents.ledger
}

// The header comes first, so all that it counts is already in the file when the rest is read.
fn read_text(file: io.File) -> List<u8> {
  var text = file.read_exact(0, header_size) else return file.read_all()
  if record_text.has_signature(text) {
    file.read_with(at: header_size, piece => text.extend(piece))
  }

  text
}

// These block and don't wait, so no other task's entry can come in the middle of a sync.
pub RecordFile is Record {
  fn add(edit self, entry: Entry) {
    claim RecordFile.append(_, entry) called
    claim if @failure is none { (old @failure) is none and io.File.write_at returned _ }
    claim if (old @failure) is not none { io.File.write_at never called }

    @append(entry)

    // An added step can only rest on what's safely on disk.
    if @ledger.allows_more_steps(entry) { @make_safe() }
  }

  fn sync(edit self) -> Bool {
    claim result == (@failure is none)
    claim if result {
      (old @failure) is none
        and io.File.write_at returned _
        and (after io.File.write_at(_, _, _) returned _ { Disk.sync returned :done })
    }

    // A sync takes time, and the file may have been replaced meanwhile.
    claim if result {
      after Disk.sync(_, _) returned _ { RecordFile.check_intact returned _ }
    }

    @make_safe()
    @failure is none
  }
}

fn RecordFile.append(edit self, entry: Entry) {
  claim (@failure is none) == (io.File.write_at returned _)
  claim if (old @failure) is not none { io.File.write_at never called }

  // Every load is checked against all that the record says, before the oven hears of it.
  claim before io.File.write_at(_, _, _) { Ledger.add(_, entry) returned _ }

  // This write would hide that an older copy is too short.
  claim before io.File.write_at(_, _, _) { RecordFile.check_intact returned _ }

  if @failure is not none { return }

  @ledger.add(entry) catch _ { panic("a run only does what its record allows") }
  at = @end.size
  line = @end.add(entry)
  @unsynced.extend(line)
  {
    @check_intact()
    @file.write_at(at, line)
    @size = max(@size, @end.size)
  } catch e {
    @give_up(e)
  }
}

fn RecordFile.make_safe(edit self) {
  // The header mustn't reach the disk before the lines that it counts.
  claim before io.File.write_at(_, _, _) { last Disk.sync returned :done }

  if @failure is not none { return }

  {
    sync_file(@file)
    @check_intact()
    @header = @end.header().into_bytes()
    @file.write_at(0, @header)
    sync_file(@file)
    @check_intact()
    @unsynced.clear()
  } catch e {
    @give_up(e)
  }
}

// Fails unless the record's name still leads to this file, as this run left it. Any older copy is
// shorter, or has an older header.
fn RecordFile.check_intact(self) {
  named = io.stat(@path) else fail @file.error(:missing)
  if not named.is_same_file(@file.stat())
      or named.size != @size
      or @file.read_exact(0, header_size) != @header {
    fail @file.error(:changed)
  }
}

fn RecordFile.give_up(edit self, failure: io.Error) {
  Log.line("record: it can't be written, so no more loads start: {failure}")
  @failure = failure
}

fn sync_file(file: io.File) {
  if Disk.sync(file.handle, false) is :failed(reason) { fail file.error(reason) }
}
