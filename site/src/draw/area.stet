// An upright rectangle in the street, in meters.
import ../rules/vector { Vector, xy }

pub data Area { left: F64, right: F64, bottom: F64, top: F64 }

pub fn around(center: Vector, size: Vector) -> Area {
  (low, high) = (center - size / 2.0, center + size / 2.0)
  Area { left: low.x, right: high.x, bottom: low.y, top: high.y }
}

// The smallest one that holds all of these points, of which there has to be one.
pub fn holding(points: [Vector]) -> Area {
  var area = around(points[0], Vector {})
  for point in points {
    (area.left, area.right) = (min(area.left, point.x), max(area.right, point.x))
    (area.bottom, area.top) = (min(area.bottom, point.y), max(area.top, point.y))
  }

  area
}

pub fn Area.center(self) -> Vector { xy(@left + @right, @bottom + @top) / 2.0 }

pub fn Area.size(self) -> Vector { xy(@right - @left, @top - @bottom) }

pub fn Area.overlaps(self, other: Area) -> Bool {
  @left < other.right and other.left < @right and @bottom < other.top and other.bottom < @top
}
