// The effects that a designer can start from.
import ./look { Percent, Pose }
import ./story { Anchor, Effect, Event }
import ./track { Keyframe, Track }

pub table Preset | label: Str {
  fade_up        | "Fade up"
  slide_in       | "Slide in"
  wipe_in        | "Wipe in"
  zoom_in        | "Zoom in"
  fade_away      | "Fade away"
  come_and_go    | "Come and go"
}

pub fn Preset.effect(self, id: Int) -> Effect {
  (start, end) = match self {
    :fade_away => (reaching(:top_reaches, 5), reaching(:bottom_reaches, 0))
    :come_and_go => (reaching(:top_reaches, 100), reaching(:bottom_reaches, 0))
    else => (reaching(:top_reaches, 100), reaching(:middle_reaches, 50))
  }

  Effect { id, name: @label, start, end: :at(end), track: track_of(self) }
}

pub fn reaching(event: Event, line: Percent) -> Anchor { Anchor { event, line } }

fn track_of(preset: Preset) -> Track {
  match preset {
    :fade_up => Track(Pose { opacity: 0, y: 8 }, Pose {})
    :slide_in => Track(Pose { opacity: 0, x: -40 }, Pose {})
    :wipe_in => Track(Pose { cover: 100 }, Pose {})
    :zoom_in => Track(Pose { scale: 70 }, Pose {})
    :fade_away => Track(Pose {}, Pose { opacity: 0, scale: 90 })
    :come_and_go => {
      var visit = Track(Pose { opacity: 0, scale: 60 }, Pose { opacity: 0, scale: 130 })
      _ = visit.add(Keyframe { at: 35, pose: Pose {} })
      _ = visit.add(Keyframe { at: 70, pose: Pose {} })
      visit
    }
  }
}
