// What a story needs next, in words.
import messages
import ../../share/story_file { Status }

table Say         | text: Literal? {
  needs_rewording | `Needs rewording`
  waiting         | `Waiting for an editor`
  returned        | `Sent back`
  correcting      | `Being corrected`
  draft           | `Draft`
  published       | `Published`
}

Say is translated

pub table status_text(status: Status) -> Text {
  :needs_rewording => say(:needs_rewording)
  :waiting         => say(:waiting)
  :returned        => say(:returned)
  :correcting      => say(:correcting)
  :draft           => say(:draft)
  :published       => say(:published)
}

pub view StatusBadge(status: Status) {
  <span
    class="badge"
    class.danger={status is :needs_rewording}
    class.primary={status is :waiting}
    class.warning={status is :returned}
    class.success={status is :published}
  >
    {status_text(status)}
  </span>
}
