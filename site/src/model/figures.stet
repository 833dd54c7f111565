// Everything in the 3D model, in the order to draw it.
import ../rules/garage { Garage, Wall, wall_thickness }
import ../rules/geometry { Block, carve, span }
import ../rules/item { Item }
import ../rules/length { foot, inch }
import ../rules/run { Run }
import ./camera { Camera }
import ./shapes { Shape, operator, shapes_of }

pub const wall_height = 90 * inch

// `owner` is the item that a shape is part of.
pub data Figure { shape: Shape, owner: Item? = none }

pub fn furniture(items: [Item]) -> List<Figure> {
  items.flat_map(item => shapes_of(item).map(shape => Figure { shape, owner: item }))
}

// The walls that would hide the room are cut down to a curb.
pub fn walls(garage: Garage, camera: Camera) -> List<Figure> {
  inside = garage.inside()
  pieces = garage.barriers().map(barrier => {
    height = if is_nearest(barrier.wall, camera) { foot / 3 } else { wall_height }
    shell = Block {
      x: inside.x.grown(wall_thickness),
      y: inside.y.grown(wall_thickness),
      z: span(0, height),
    }

    Shape {
      block: barrier.block.common(shell),
      paint: if barrier.door is none { :wall } else { :steel },
    }
  })

  pieces.filter(shape => not shape.block.is_empty()).map(shape => Figure { shape })
}

fn is_nearest(wall: Wall, camera: Camera) -> Bool {
  (sees_right, sees_bottom) = camera.sides()
  wall == (if sees_right { :right } else { :left })
    or wall == (if sees_bottom { :bottom } else { :top })
}

// The operator, and the parts of the board that aren't inside the machine's head.
pub fn work(run: Run, board: Block) -> List<Figure> {
  pieces = carve([board], [run.machine.head()]).map(block => Shape { block, paint: :wood })
  (pieces + operator(run.lane.standing_room)).map(shape => Figure { shape })
}

pub fn in_drawing_order(figures: [Figure], camera: Camera) -> List<Figure> {
  camera.back_to_front(figures.map(figure => figure.shape.block)).map(at => figures[at])
}
