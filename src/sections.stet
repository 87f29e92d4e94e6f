// Why the sections of a long edit can be joined track by track. Only claims use this module.
import ./ruler { Ruler }
import ./timeline { Timeline, Track, is_hidden, shows }

// From the start of the latest ruler on, the tracks hold only what's drawn under it.
pub spec fn is_joined(tracks: [Track], section: [Track], ruler: Ruler) -> Bool {
  every level, track in tracks {
    ends_by(track, ruler.end())
      and if level < section.size {
        every time in ruler.start()..ruler.end() { track.hides(time) == section[level].hides(time) }
      } else {
        ends_by(track, ruler.start())
      }
  }
}

pub spec fn ends_by(track: Track, time: Int) -> Bool {
  every clip in track.clips { clip.end <= time }
}

pub proof fn joining_keeps_sections_apart(
  before: List<Track>,
  after: List<Track>,
  section: [Track],
  track: Track,
  ruler: Ruler,
) {
  spec level = section.size

  require level <= before.size,
    after.size == max(before.size, level + 1),
    is_joined(before, section, ruler)
  require every clip in track.clips { ruler.start() <= clip.start and clip.end <= ruler.end() }
  require every at in 0..before.size { at == level or after[at] == before[at] }
  require after[level].clips
    == if level < before.size { before[level].clips + track.clips } else { track.clips }

  claim is_joined(after, section + [track], ruler)
  claim every shot: Text, frame: Int {
    Timeline { tracks: after }.reaches_screen(shot, frame)
      == (Timeline { tracks: before }.reaches_screen(shot, frame)
        or any clip in track.clips { shows(clip, section, shot, frame) })
  }

  prove every time in ruler.start()..ruler.end() {
    is_hidden(after[..level], time) == is_hidden(section, time)
  }

  prove every at in 0..before.size, time: Int {
    if time < ruler.start() or at <= level {
      is_hidden(after[..at], time) == is_hidden(before[..at], time)
    }
  }
}
