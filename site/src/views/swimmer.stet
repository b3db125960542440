// The fish that climbs the section as far as it can. If its obstacle is cleared, it carries on.
import ../geometry/section_layout { Layout }
import ../geometry/swim
import ../rules/species { Shape }
import ../state/focus
import ./fish_art { Fish, drawn_length }

const units_per_millisecond = 0.17

// A hidden tab gets no frames, and the fish shouldn't jump when it's shown again.
const longest_frame = 100.0

pub view Swimmer(layout: Layout, shape: Shape) {
  var x = swim.start_x
  live goal = swim.goal_x(layout, focus.obstacle)
  live course = swim.course(layout, focus.climb)

  task climb {
    restart on @goal

    if not Window.matches_media("(prefers-reduced-motion: reduce)") {
      @x = min(@x, @goal)
      var last_frame = await Window.next_frame()
      while @x < @goal {
        now = await Window.next_frame()
        @x += min(now - last_frame, longest_frame) * units_per_millisecond
        last_frame = now
      }
    }

    @x = @goal
  }

  rise = swim.y_at(@course, @x + 12.0) - swim.y_at(@course, @x - 12.0)
  tilt = rise.atan2(24.0).to_degrees()
  scale = swim.fish_length(layout) / drawn_length

  <g
    class="swimmer"
    transform="translate({@x} {swim.y_at(@course, @x)}) rotate({tilt}) scale({scale})"
  >
    <g class="sway"><Fish shape={shape} index={focus.species_index}/></g>
  </g>
}
