// What the proofs count, to show that each step without a mark had an event of its own.
import unix
import ./steps { Action, Step }
import ./survey { Event, Notice, Record }

// The kinds of event that Linux tells apart.
pub spec type Deed = made | written | closed | renamed | removed

pub spec fn deed_of_action(action: Action) -> Deed {
  match action {
    :mkdir(_) | :create(_) | :link(_, _) | :symlink(_, _) => :made
    :append(_, _) | :overwrite(_, _) | :truncate(_, _) => :written
    :close(_) => :closed
    :rename(_, _) => :renamed
    :remove(_) => :removed
  }
}

pub spec fn deed_of_event(event: Event) -> Deed {
  match event {
    :created(_, _) => :made
    :written(_) => :written
    :closed(_) => :closed
    :arrived(_, _) | :moved(_, _) | :left(_) => :renamed
    :removed(_) => :removed
  }
}

pub spec fn deed_of_change(change: unix.Change) -> Deed? {
  match change.kind {
    :created => :made
    :written => :written
    :closed_after_write => :closed
    :moved_away | :moved_here => :renamed
    :removed => :removed
    :metadata_changed | :watch_ended | :events_lost | :unreadable => none
  }
}

// How many steps of that kind have no mark.
pub spec fn in_steps(steps: [Step], deed: Deed) -> Int {
  steps.count(step => step.origin is :observed and deed_of_action(step.action) == deed)
}

// How many records of that kind aren't guesses.
pub spec fn in_records(records: [Record], deed: Deed) -> Int {
  records.count(record => not record.is_inferred and deed_of_event(record.event) == deed)
}

// How many events of that kind were read.
pub spec fn in_notices(notices: [Notice], deed: Deed) -> Int {
  notices.count(notice => deed_of_change(notice.change) == deed)
}

// Whether all of the steps that were added have a mark.
pub spec fn all_are_marked(before: [Step], now: [Step]) -> Bool {
  every deed: Deed { in_steps(now, deed) == in_steps(before, deed) }
}

// Whether each record that says that something left the folder is a guess, or was there before.
pub spec fn has_no_new_sure_exit(before: [Record], now: [Record]) -> Bool {
  every index, record in now {
    record.is_inferred or record.event is not :left(_) or before.get(index) == record
  }
}

// Whether all of the records that were added or changed are guesses.
pub spec fn adds_nothing_sure(before: [Record], now: [Record]) -> Bool {
  has_no_new_sure_exit(before, now)
    and every deed: Deed { in_records(now, deed) == in_records(before, deed) }
}
