import ./fixtures { grid_of, holder_of }

// All that the report says of a region.
data Summary { area: Rect, pixel_count: Size, touches: List<FrameId> }

fn region(
  x: Int,
  y: Int,
  width: Size,
  height: Size,
  pixel_count: Size,
  touches: [FrameId] = [],
) -> Summary {
  Summary { area: Rect { x, y, width, height }, pixel_count, touches }
}

fn Coverage.summaries(self) -> List<Summary> {
  @free_regions().map(found => Summary {
    area: found.area,
    pixel_count: found.pixels.size,
    touches: found.touches,
  })
}

expect Coverage(grid_of("../..")).free_regions().is_empty()

test "pixels that meet at a corner are one region" {
  expect Coverage(grid_of("..1.2/.3..2/4....")).summaries()
    == [region(0, 0, 3, 3, 3), region(4, 0, 1, 2, 2)]
}

test "a region doesn't wrap around the sheet's edge" {
  expect Coverage(grid_of("..1/1..")).summaries() == [region(2, 0, 1, 1, 1), region(0, 1, 1, 1, 1)]
}

test "held pixels are left out, and a region names the frames that it touches" {
  var coverage = Coverage(grid_of("11322.4/11.22.."))
  coverage.hold(holder_of(Rect { x: 3, y: 0, width: 2, height: 2 }, 0))
  coverage.hold(holder_of(Rect { x: -1, y: -1, width: 3, height: 4 }, 1))
  expect coverage.summaries() == [region(2, 0, 1, 1, 1, [0, 1]), region(6, 0, 1, 1, 1)]
}

test "a pixel stays with its first holder, and nobody holds a transparent one" {
  var coverage = Coverage(grid_of("12."))
  coverage.hold(holder_of(Rect { x: 0, y: 0, width: 1, height: 1 }, 5))
  coverage.hold(holder_of(Rect { x: 0, y: 0, width: 3, height: 1 }, 6))
  expect [0, 1, 2].map(x => coverage.holder(x, 0).map(id => coverage.holders[id].frame))
    == [5, 6, none]
}
