// Words that the instructor's advice and the report's lessons have in common.
import ../rules/job { Job }
import ../rules/units { setting_text }

pub fn direction(way: Int) -> Str {
  if way > 0 { "up (+)" } else { "down (−)" }
}

// What the X dial and the Y dial should read at their touches.
pub fn touch_settings(job: Job) -> (Text, Text) {
  (setting_text(job.touch_position(:x)), setting_text(job.touch_position(:y)))
}
