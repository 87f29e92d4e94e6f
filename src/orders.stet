// The work that an edit calls for, given a sheet of what's filmed and done.
import ./changes { Changes }
import ./sheets { Sheet }
import ./shots { ShotFrames }
import ./timeline { Timeline }

pub data Order { changes: Changes, unfilmed: ShotFrames }

// A frame with fewer than `least` spare frames done on either side gets all of `spare` again.
pub fn Order.of(timeline: Timeline, sheet: Sheet, spare: Size, least: Size) -> Order {
  require least <= spare

  seen = timeline.seen()
  usable = sheet.filmed_part(seen)
  needed = sheet.filmed_part(usable.with_spare(spare))
  missing = needed.without(sheet.done)
  short = usable.within(missing.with_spare(least))
  new_work = missing.within(short.with_spare(spare))
  Order {
    changes: Changes {
      new_work,
      new_and_seen: new_work.within(seen),
      unneeded: sheet.done.without(needed),
    },
    unfilmed: seen.without(usable),
  }
}
