import ./geometry { Block, span }
import ./length { inch }

pub fn inches(x: (Int, Int), y: (Int, Int), z: (Int, Int)) -> Block {
  Block {
    x: span(x.0 * inch, x.1 * inch),
    y: span(y.0 * inch, y.1 * inch),
    z: span(z.0 * inch, z.1 * inch),
  }
}
