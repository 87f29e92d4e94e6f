// The work that an edit calls for, given a sheet of what's filmed and done.
import ./changes { Changes }
import ./sheets { Sheet, is_filmed }
import ./shots { ShotFrames }
import ./timeline { Timeline }

pub data Order {
  changes: Changes,
  unfilmed: ShotFrames,
  unchecked: List<Text>,  // The shots to warn of, since they have new work and no `filmed` line.
}

pub fn Order.has_unfilmed_frames(self) -> Bool { @unfilmed.count() > 0 }

spec fn is_usable(timeline: Timeline, sheet: Sheet, shot: Text, frame: Int) -> Bool {
  timeline.reaches_screen(shot, frame) and is_filmed(sheet.filmed, shot, frame)
}

spec fn is_undone(sheet: Sheet, shot: Text, frame: Int) -> Bool {
  is_filmed(sheet.filmed, shot, frame) and not sheet.done.has(shot, frame)
}

spec fn is_short(timeline: Timeline, sheet: Sheet, least: Int, shot: Text, frame: Int) -> Bool {
  is_usable(timeline, sheet, shot, frame)
    and any near in frame - least..=frame + least { is_undone(sheet, shot, near) }
}

spec fn is_new(
  timeline: Timeline,
  sheet: Sheet,
  spare: Int,
  least: Int,
  shot: Text,
  frame: Int,
) -> Bool {
  is_undone(sheet, shot, frame)
    and any near in frame - spare..=frame + spare { is_short(timeline, sheet, least, shot, near) }
}

// A frame with fewer than `least` spare frames done on either side gets all of `spare` again.
pub fn Order.of(timeline: Timeline, sheet: Sheet, spare: Size, least: Size) -> Order {
  require least <= spare
  claim every shot: Text, frame: Int {
    result.unfilmed.has(shot, frame)
      == (timeline.reaches_screen(shot, frame) and not is_filmed(sheet.filmed, shot, frame))
  }

  claim every shot: Text, frame: Int {
    result.changes.new_work.has(shot, frame) == is_new(timeline, sheet, spare, least, shot, frame)
  }

  claim every shot: Text, frame: Int {
    result.changes.new_and_seen.has(shot, frame)
      == (result.changes.new_work.has(shot, frame) and timeline.reaches_screen(shot, frame))
  }

  claim every shot: Text, frame: Int {
    result.changes.unneeded.has(shot, frame)
      == (sheet.done.has(shot, frame) and not any near in frame - spare..=frame + spare {
        is_usable(timeline, sheet, shot, near)
      })
  }

  // A frame on screen is just one of done, new and unfilmed, and nobody is told to drop it.
  claim every shot: Text, frame: Int {
    if timeline.reaches_screen(shot, frame) {
      is_just_one(
        sheet.done.has(shot, frame),
        result.changes.new_work.has(shot, frame),
        result.unfilmed.has(shot, frame),
      ) and not result.changes.unneeded.has(shot, frame)
    }
  }

  // Nothing is ordered twice, or ordered that a sheet would refuse as done.
  claim every shot: Text, frame: Int {
    if result.changes.new_work.has(shot, frame) {
      not sheet.done.has(shot, frame)
        and is_filmed(sheet.filmed, shot, frame)
        and 0 <= frame <= 999_999_999
    }
  }

  claim every shot: Text {
    result.unchecked.has(shot)
      == (sheet.filmed.size > 0
        and not sheet.filmed.has(shot)
        and any frame: Int { result.changes.new_work.has(shot, frame) })
  }

  // Once a sheet says what was filmed, no frame outside that is ordered without a warning.
  claim every shot: Text, frame: Int {
    if sheet.filmed.size > 0 and result.changes.new_work.has(shot, frame) {
      result.unchecked.has(shot)
        or (sheet.filmed.get(shot) is some(range) and range.first <= frame <= range.last)
    }
  }

  seen = timeline.seen()
  usable = sheet.filmed_part(seen)
  needed = sheet.filmed_part(usable.with_spare(spare))
  missing = needed.without(sheet.done)
  short = usable.within(missing.with_spare(least))
  new_work = missing.within(short.with_spare(spare))
  unchecked = sheet.unchecked_shots(new_work)
  Order {
    changes: Changes {
      new_work,
      new_and_seen: new_work.within(seen),
      unneeded: sheet.done.without(needed),
    },
    unfilmed: seen.without(usable),
    unchecked,
  }
}

spec fn is_just_one(a: Bool, b: Bool, c: Bool) -> Bool {
  if a { not b and not c } else { b != c }
}

// Once a shot's new work is done, it has no more in any edit that shows no other frames of it.
pub proof fn finished_work_is_enough(
  earlier: Timeline,
  later: Timeline,
  sheet: Sheet,
  updated: Sheet,
  spare: Size,
  least: Size,
  shot: Text,
) {
  require least <= spare, updated.filmed == sheet.filmed
  require every frame: Int {
    if later.reaches_screen(shot, frame) { earlier.reaches_screen(shot, frame) }
  }

  require every frame: Int {
    updated.done.has(shot, frame)
      == (sheet.done.has(shot, frame) or is_new(earlier, sheet, spare, least, shot, frame))
  }

  claim every frame: Int { not is_new(later, updated, spare, least, shot, frame) }
}

// Moving a shot without changing which of its frames are seen leaves its new work as it was.
pub proof fn moving_orders_nothing_more(
  earlier: Timeline,
  later: Timeline,
  sheet: Sheet,
  spare: Size,
  least: Size,
  shot: Text,
) {
  require every frame: Int {
    later.reaches_screen(shot, frame) == earlier.reaches_screen(shot, frame)
  }

  claim every frame: Int {
    is_new(later, sheet, spare, least, shot, frame)
      == is_new(earlier, sheet, spare, least, shot, frame)
  }
}
