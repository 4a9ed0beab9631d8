// Small outlines for tests.
import ./geometry { Point, Ring }
import ./region { Region, nest }

pub fn ring(corners: [(Int, Int)]) -> Ring {
  Ring { corners: corners.map(((x, y)) => Point(x, y)) }
}

pub fn box(left: Int, top: Int, width: Int, height: Int) -> Ring {
  (right, bottom) = (left + width, top + height)
  ring([(left, top), (right, top), (right, bottom), (left, bottom)])
}

pub fn land(name: Str, rings: [Ring]) -> Region { Region { name, islands: nest(rings) } }
