// The current, which finds its way round the stones. It's worked out from a stream function: each
// node of a grid holds how much of the water passes between it and the top bank. So no water is
// ever lost, and narrowing the stream makes it run faster.
import shading { Vec2, clamp, saturate, smoothstep, vec2 }
import ./channel
import ./stone { Stone }

pub const spacing: F32 = 2
pub const columns = 81
pub const rows = 41
pub const corner = vec2(0, -40)

// The area of water that passes in a second.
const discharge: F32 = 480

const sweeps_to_settle = 240
const sweeps_per_step = 4

// `drag` is how hard it is for water to pass a node, which is 1 in the open.
pub type Current {
  pub readonly passed: List<F32>,
  drag: List<F32>,
  wet_nodes: List<Size>,
  pub readonly velocities: List<Vec2>,
  // This changes whenever the velocities do.
  pub readonly revision: Int = 0,
  sweeps_left: Int = 0,
}

pub fn place_of(node: Int) -> Vec2 {
  corner + vec2(F32(node % columns), F32(node / columns)) * spacing
}

pub fn Current.new(stones: [Stone]) -> Current {
  var passed = List<F32>(), wet_nodes = List<Size>()
  for node in 0..columns * rows {
    at = place_of(node)
    across = (at.y - channel.middle(at.x)) / channel.half_width(at.x)
    passed.push(saturate(across * 0.5 + 0.5) * discharge)
    if across.abs() < 1 { wet_nodes.push(node) }
  }

  velocities = List.filled(passed.size, Vec2.zero())
  var current = Current { passed, drag: [], wet_nodes, velocities }
  current.reroute(stones)
  while current.sweeps_left > 0 { current.settle() }
  current
}

// Call this when stones have moved. The water then takes about a second to find its new way.
pub fn Current.reroute(edit self, stones: [Stone]) {
  @drag = List.filled_by(
    columns * rows,
    node => 1 + smoothstep(7, 0, channel.from_bank(place_of(node))) * 2,
  )
  for obstacle in stones { @add_drag(obstacle) }
  @sweeps_left = sweeps_to_settle
}

// Some water passes over a stone, and a tongue of slack water trails behind it.
fn Current.add_drag(edit self, obstacle: Stone) {
  first = (obstacle.center - vec2(1.3, 1.3) * obstacle.radius - corner) / spacing
  last = (obstacle.center + vec2(3, 1.3) * obstacle.radius - corner) / spacing
  for row in first.y.to_int_clamped(0, rows - 1)..=last.y.to_int_clamped(0, rows - 1) {
    for column in first.x.to_int_clamped(0, columns - 1)..=last.x.to_int_clamped(0, columns - 1) {
      node = row * columns + column
      offset = (place_of(node) - obstacle.center) / obstacle.radius
      body = smoothstep(1.25, 0.75, offset.length())
      wake = smoothstep(1, 0.3, ((offset - vec2(1.2, 0)) / vec2(1.8, 0.9)).length())
      @drag[node] += body * 3 + wake * 2
    }
  }
}

pub fn Current.settle(edit self) {
  if @sweeps_left <= 0 { return }
  for _ in 0..sweeps_per_step { @sweep() }
  @sweeps_left -= sweeps_per_step
  @revision += 1

  for node in @wet_nodes {
    (left, right) = beside(node)
    @velocities[node] = vec2(
      @passed[node + columns] - @passed[node - columns],
      @passed[left] - @passed[right],
    ) / (2 * spacing)
  }
}

// At either end of the stream, a node stands in for its missing neighbor.
fn beside(node: Size) -> (Int, Int) {
  column = node % columns
  (if column == 0 { node } else { node - 1 }, if column == columns - 1 { node } else { node + 1 })
}

// Pulls each node toward its neighbors, most strongly where there's drag, since water flows between
// two nodes only if they differ. Overshooting makes the whole grid settle sooner.
fn Current.sweep(edit self) {
  for node in @wet_nodes {
    (left, right) = beside(node)
    var sum: F32 = 0, weights: F32 = 0
    for neighbor in [left, right, node - columns, node + columns] {
      weight = @drag[node] + @drag[neighbor]
      sum += @passed[neighbor] * weight
      weights += weight
    }

    @passed[node] += (sum / weights - @passed[node]) * 1.7
  }
}

// This is at the usual flow. `Habitat.current_at` allows for a spate.
pub fn Current.at(self, place: Vec2) -> Vec2 {
  x = clamp((place.x - corner.x) / spacing, 0, F32(columns) - 1.001)
  y = clamp((place.y - corner.y) / spacing, 0, F32(rows) - 1.001)
  node = y.to_int_clamped(0, rows) * columns + x.to_int_clamped(0, columns)
  above = @velocities[node].mix(@velocities[node + 1], x - x.floor())
  below = @velocities[node + columns].mix(@velocities[node + columns + 1], x - x.floor())
  above.mix(below, y - y.floor())
}
