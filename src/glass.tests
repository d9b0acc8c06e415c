// Simulated glass, whose real heights a test can compare with those that the code finds.
import ./books { header }
import ./notebook { Direction, Notebook, Source }

pub type Width = Int where 10 <= it <= 20

pub type Excess = Int where 0 <= it <= 100

// A parabola with a radius of 2000 mm, and `excess` nanometers of glass on it at each ring's edges.
pub data Glass { source: Source, widths: [Width; 4], excess: [Excess; 5], way: Direction }

fn Glass.edge(self, at: Int) -> Int { 20 + @widths[..at].sum() }

// Follows a ray to where it crosses the axis, so it shares none of the code's formulas.
fn Glass.focus(self, ring: Int) -> F64 {
  r = F64(@edge(ring) + @edge(ring + 1)) / 2.0
  z = r * r / 4000.0
  normal = (r / 2000.0 + F64(@excess[ring + 1] - @excess[ring]) * 1e-6 / F64(@widths[ring])).atan()
  incoming = if @source is :moving { normal } else { (r / (2000.0 - z)).atan() }
  z + r / (2.0 * normal - incoming).tan()
}

pub fn Glass.tested(self) -> Notebook {
  edges = List.filled_by(5, at => "{@edge(at)}")
  digits = List.filled_by(4, ring => "{(@focus(ring) * 5000.0).round().floor_mod(100_000.0)}")
  notebook.parse(
    header(source: @source, dial: "100000 20") + """
      mask m {edges.join(" ")}
      session 2026-11-02
      expect 100
      pass m {@way.name} {@way.reorder(digits).join(" ")}
      """
  )
}

// Returns each edge's height above the lowest, once the best parabola by area is taken out.
pub fn Glass.heights(self) -> List<F64> {
  squares = List.filled_by(5, at => F64(@edge(at)).powi(2))
  var n = 0.0, x = 0.0, y = 0.0, xx = 0.0, xy = 0.0
  for at, square in squares {
    area = squares[min(at + 1, 4)] - squares[max(at - 1, 0)]
    n += area
    x += area * square
    y += area * F64(@excess[at])
    xx += area * square * square
    xy += area * square * F64(@excess[at])
  }

  left =
    List.filled_by(5, at => F64(@excess[at]) - squares[at] * (n * xy - x * y) / (n * xx - x * x))
  lowest = left.min() else panic("there are five")
  left.map(height => height - lowest)
}
