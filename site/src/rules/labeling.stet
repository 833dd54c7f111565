// Keeps a drawing's labels off each other.
import ./geometry { Block, Point, span }
import ./sliding { clear_places, nearest_in_each, would_hit }

// A label's `outline` is measured from its middle, which should be at `wanted`, and may be at any
// of the `places`.
pub data Label { outline: Block, wanted: Point, places: Block } where places.z == span(0, 1)

// Gives each label in turn the nearest place that's left, so earlier ones are kept in a crowd.
pub fn arrange(labels: [Label], keep_clear: [Block]) -> List<Block?> {
  claim result.size == labels.size

  // No two overlap.
  claim every later in 0..result.size {
    every earlier in 0..later {
      not (result[earlier] is some(a) and result[later] is some(b) and a.overlaps(b))
    }
  }

  var boxes = List<Block?>(), taken: List<Block> = keep_clear
  for at, label in labels {
    invariant boxes.size == at and every box in boxes {
      if box is some(it) { taken.has(it) }
    }

    box = label.box_among(taken)
    boxes.push(box)
    if box is some(it) { taken.push(it) }
  }

  boxes
}

fn Label.box_among(self, taken: [Block]) -> Block? {
  claim if result is some(box) { not taken.any(other => box.overlaps(other)) }

  // It's only left out if there's no room for it.
  claim if result is none {
    every place: Point {
      if @places.has(place) { taken.any(other => would_hit(@outline, place, other)) }
    }
  }

  free = clear_places([@places], @outline, taken)
  place = try nearest_in_each(free, @wanted)
    .min_by(it => (it.x - @wanted.x).abs() + (it.y - @wanted.y).abs())
  Block { ..@outline, x: @outline.x.shifted(place.x), y: @outline.y.shifted(place.y) }
}
