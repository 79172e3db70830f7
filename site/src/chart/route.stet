// A whole voyage, drawn on the chart.
import ../rules/voyage { Voyage }
import ../views/portrait { color }
import ./courses
import ./geometry
import ./ships { Ship }

const ms_to_sail_a_month = 450.0

pub view Route(voyage: Voyage) {
  <g class="route" stroke={color(voyage.commission.captain)}>
    for position, passage in voyage.passages key position {
      <path data-to={passage.to} d={geometry.path(courses.course(passage.from, passage.to))}/>
    }
  </g>
}

// Sails the ship along its route until it has made this many passages.
pub view Retracing(voyage: Voyage, passages: Int) {
  var made = 0.0

  task sail {
    restart on passages

    goal = F64(passages)
    if @made > goal { @made = max(0.0, goal - 1.0) }
    var last_frame = await Window.next_frame()
    while @made < goal {
      now = await Window.next_frame()
      passage = voyage.passages[@made.to_int_clamped(0, passages - 1)]
      duration = F64(passage.landed - passage.left + 1) * ms_to_sail_a_month
      @made = min(goal, @made + (now - last_frame) / duration)
      last_frame = now
    }
  }

  // A ship that has landed is at the end of its last passage, and not at the start of the next.
  live leg = (@made.ceil() - 1.0).to_int_clamped(0, 999)

  if voyage.passages.get(@leg) is some(passage) {
    <Ship
      captain={voyage.commission.captain}
      at={geometry.along(courses.course(passage.from, passage.to), @made - F64(@leg))}
      is_homeward={Int(passage.to) < Int(passage.from)}
      opacity={1.0}
    />
  }
}
