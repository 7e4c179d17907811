// Shares out the sheet by the rules in NOTES.md, one place at a time. It considers every place of
// every frame, and doesn't use the program's ranking or its record of who holds what.
import ./comparison
import ./fixtures { frame_of, sheet_of }
import ./model { Picture, Scene }
import ./plain_search
import ./ranking { Candidate }

pub data Grant { frame: Int, place: Candidate, shares_with: List<Int> }

pub data Holder { frame: Int, area: (Int, Int, Int, Int), size: Int, is_exact: Bool }

pub data Allotment {
  granted: List<Grant>,              // in the order that they were granted
  hints: List<Grant>,                // the best places of the frames that were granted nothing
  holders: Map<(Int, Int), Holder>,  // the first grant that had each visible pixel
}

data Bid {
  frame: Int,
  place: Candidate,
  sprite: read Picture,
  size: Int,
  is_on_grid: Bool,
  changes: List<(Int, Int)>,
  swaps: List<(u32, u32)>,
}

fn Bid.order(self) -> (Bool, Int, Bool, Int, Int, (Int, Int, Int)) {
  agreeing = @size - @place.change_count
  at = @place.placement
  (
    @place.is_doubtful,
    @place.change_count - agreeing,
    @place.lacks_own_cell,
    @place.swap_count,
    Int(at.flip),
    (at.y, at.x, @frame),
  )
}

pub fn allot(scene: Scene, tolerance: Int) -> Allotment {
  sheet = sheet_of(model.sketch(scene.sheet))
  sprites = scene.frames.map(model.flips)
  var bids = List<Bid>()
  for frame, picture in scene.frames {
    size = model.visible_count(picture)
    if size == 0 { continue }
    source = frame_of(model.sketch(picture))
    for place in plain_search.every_place(source, sheet) {
      if 100 * place.change_count <= tolerance * size {
        found = comparison.compare(source, sheet, place.placement)
        changes = found.changes.map(point => (point.x, point.y))
        bids.push(Bid {
          frame,
          place,
          sprite: sprites[frame][Int(place.placement.flip)],
          size,
          is_on_grid: plain_search.is_on_grid(source, place.placement),
          changes,
          swaps: found.recoloring.swaps(),
        })
      }
    }
  }

  bids.sort_by(bid => bid.order())
  var allotment = Allotment { granted: [], hints: [], holders: Map() }
  tiles = bids.filter(bid => bid.place.change_count == 0 and bid.is_on_grid)
  var waiting = List<Bid>()
  for size in Set.of(bids.map(bid => bid.size)).keys().sorted().reversed() {
    exact = bids.filter(bid => bid.size == size and bid.place.change_count == 0)
    allotment.grant_first_places(exact, 0, scene.sheet)
    allotment.grant_further_places(
      exact.filter(bid => not bid.waits(tiles, scene.sheet)),
      0,
      scene.sheet,
    )
    waiting += exact.filter(bid => bid.waits(tiles, scene.sheet))
    for bid in exact.sorted_by(bid => bid.frame) {
      if not allotment.has_place(bid.frame) { allotment.grant(bid, scene.sheet) }
    }

    allotment.repeat_plain_frames(exact, scene.sheet)
  }

  allotment.grant_further_places(waiting, 0, scene.sheet)
  allotment.grant_first_places(bids, tolerance, scene.sheet)
  allotment.grant_further_places(bids, tolerance, scene.sheet)
  for frame in 0..scene.frames.size {
    if allotment.has_place(frame) { continue }
    var own = bids.filter(bid => bid.frame == frame)
    if own.find_where(bid => bid.place.is_doubtful) is some(at) { own.truncate(at + 1) }
    if own.first_where(bid => allotment.is_tie(bid, bids)) is some(tie) {
      allotment.grant(tie, scene.sheet)
    } else if own.first() is some(best) {
      allotment.hints.push(allotment.examine(best))
    }
  }

  allotment
}

fn Allotment.repeat_plain_frames(edit self, exact: [Bid], sheet: Picture) {
  for bid in exact {
    if bid.place.is_doubtful and @holders_under(bid).is_empty() and bid.touches_nothing(sheet) {
      @grant(bid, sheet)
    }
  }

  for bid in exact.sorted_by(bid => (bid.swaps.size, Int(bid.place.placement.flip), bid.frame)) {
    if bid.place.is_doubtful
        and bid.is_on_grid
        and bid.swaps == @first_bid(bid.frame, exact).swaps
        and @holders_under(bid).is_empty() {
      @grant(bid, sheet)
    }
  }
}

fn Allotment.first_bid(self, frame: Int, bids: [Bid]) -> Bid {
  first = @granted.first_where(grant => grant.frame == frame) else panic("it has a place")
  bids.first_where(bid => bid.frame == frame and bid.place == first.place)
    else panic("it was granted")
}

fn Allotment.is_tie(self, bid: Bid, bids: [Bid]) -> Bool {
  @holders_under(bid).any(holder => {
    held = @first_bid(holder.frame, bids)
    held.area() == bid.area() and held.place.change_count == bid.place.change_count
  })
}

fn Bid.area(self) -> (Int, Int, Int, Int) {
  (@place.placement.x, @place.placement.y, @sprite[0].size, @sprite.size)
}

fn Bid.touches_nothing(self, sheet: Picture) -> Bool {
  art = model.art_of(@sprite, sheet, @place.placement.x, @place.placement.y)
  model.visible_points(sheet).all(point => {
    art.has(point) or not art.any(own => model.points_meet(own, point))
  })
}

fn Bid.pixels(self) -> List<(Int, Int)> {
  model.visible_points(@sprite).map(((x, y)) => (@place.placement.x + x, @place.placement.y + y))
}

fn Bid.waits(self, tiles: [Bid], sheet: Picture) -> Bool {
  own = Set.of(@pixels())
  not @is_on_grid
    and tiles.any(tile => 0 < tile.pixels().count(point => own.has(point)) < tile.size)
    and not @touches_nothing(sheet)
}

fn Allotment.has_place(self, frame: Int) -> Bool { @granted.any(grant => grant.frame == frame) }

fn Allotment.grant_first_places(edit self, bids: [Bid], tolerance: Int, sheet: Picture) {
  while bids.first_where(bid => not @has_place(bid.frame) and @fits(bid, tolerance, sheet))
      is some(bid) {
    wanted = @free_art(bid, sheet)
    repeat = bids.first_where(other => {
      bid.place.change_count > 0
        and other.place.change_count == 0
        and not other.place.is_doubtful
        and @fits(other, tolerance, sheet)
        and @free_art(other, sheet).has_all(wanted)
    })

    @grant(repeat else bid, sheet)
  }
}

fn Allotment.grant_further_places(edit self, bids: [Bid], tolerance: Int, sheet: Picture) {
  while bids.first_where(bid => not bid.place.is_doubtful and @fits(bid, tolerance, sheet))
      is some(bid) {
    @grant(bid, sheet)
  }
}

fn Allotment.holders_under(self, bid: Bid) -> List<Holder> {
  at = bid.place.placement
  model.visible_points(bid.sprite).filter_map(((x, y)) => @holders.get((at.x + x, at.y + y)))
}

fn Allotment.fits(self, bid: Bid, tolerance: Int, sheet: Picture) -> Bool {
  holders = @holders_under(bid)
  in_parts = holders.count(holder => {
    holder.is_exact and holder.size < bid.size and model.encloses(bid.area(), holder.area)
  })

  cost = bid.place.change_count + holders.size
  100 * cost <= tolerance * bid.size
    or (100 * (cost - in_parts) <= tolerance * bid.size
      and @free_art(bid, sheet).any(point => not bid.changes.has(point)))
}

fn Allotment.examine(self, bid: Bid) -> Grant {
  shares_with = Set.of(@holders_under(bid).map(holder => holder.frame)).keys().sorted()
  Grant { frame: bid.frame, place: bid.place, shares_with }
}

fn Allotment.grant(edit self, bid: Bid, sheet: Picture) {
  @granted.push(@examine(bid))
  holder = Holder {
    frame: bid.frame,
    area: bid.area(),
    size: bid.size,
    is_exact: bid.changes.is_empty(),
  }

  for point in @free_art(bid, sheet) { @holders[point] = holder }
}

fn Allotment.free_art(self, bid: Bid, sheet: Picture) -> Set<(Int, Int)> {
  at = bid.place.placement
  Set.of(model.art_of(bid.sprite, sheet, at.x, at.y).filter(point => not @holders.has(point)))
}

pub fn Allotment.holders_beside(self, points: [(Int, Int)]) -> List<Int> {
  beside = @holders.filter((held, _) => points.any(point => model.points_meet(point, held)))
  Set.of(beside.values().map(holder => holder.frame)).keys().sorted()
}
