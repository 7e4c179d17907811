// Shares out the sheet by the rules in NOTES.md, one place at a time. It considers every place of
// every frame, and doesn't use the program's ranking or its record of who holds what.
import ./fixtures { frame_of, grid_of }
import ./model { Picture, Scene }
import ./plain_search
import ./search { Candidate }

pub data Grant { frame: Int, place: Candidate, shares_with: List<Int> }

pub data Allotment {
  granted: List<Grant>,           // in the order that they were granted
  last_looks: List<Grant>,        // at most one for each frame that was granted nothing
  holders: Map<(Int, Int), Int>,  // the first frame that was granted each visible pixel
}

data Bid { frame: Int, place: Candidate, sprite: read Picture, size: Int }

fn Bid.order(self) -> (Bool, Int, Int, Int, (Int, Int), Int) {
  agreeing = @size - @place.change_count
  at = @place.placement
  (
    @place.is_doubtful,
    @place.change_count - agreeing,
    @place.swap_count,
    Int(at.flip),
    (at.y, at.x),
    @frame,
  )
}

pub fn allot(scene: Scene, tolerance: Int) -> Allotment {
  sheet = grid_of(model.sketch(scene.sheet))
  sprites = scene.frames.map(model.flips)
  var bids = List<Bid>()
  for frame, picture in scene.frames {
    size = model.visible_count(picture)
    if size == 0 { continue }
    for place in plain_search.every_place(frame_of(model.sketch(picture)), sheet) {
      if 100 * place.change_count <= tolerance * size {
        bids.push(Bid { frame, place, sprite: sprites[frame][Int(place.placement.flip)], size })
      }
    }
  }

  bids.sort_by(bid => bid.order())
  var allotment = Allotment { granted: [], last_looks: [], holders: Map() }
  for size in Set.of(bids.map(bid => bid.size)).keys().sorted().reversed() {
    exact = bids.filter(bid => bid.size == size and bid.place.change_count == 0)
    allotment.auction(exact, 0, scene.sheet)
    for bid in exact.sorted_by(bid => bid.frame) {
      if not allotment.has_place(bid.frame) { allotment.grant(bid, scene.sheet) }
    }
  }

  allotment.auction(bids, tolerance, scene.sheet)
  for frame in 0..scene.frames.size {
    if allotment.has_place(frame) { continue }
    best = bids.first_where(bid => bid.frame == frame) else continue
    allotment.last_looks.push(allotment.examine(best))
  }

  allotment
}

fn Allotment.has_place(self, frame: Int) -> Bool { @granted.any(grant => grant.frame == frame) }

fn Allotment.auction(edit self, bids: [Bid], tolerance: Int, sheet: Picture) {
  while bids.first_where(bid => not @has_place(bid.frame) and @fits(bid, tolerance)) is some(bid) {
    @grant(bid, sheet)
  }

  while bids.first_where(bid => not bid.place.is_doubtful and @fits(bid, tolerance)) is some(bid) {
    @grant(bid, sheet)
  }
}

fn Allotment.holders_under(self, bid: Bid) -> List<Int> {
  at = bid.place.placement
  model.visible_points(bid.sprite).filter_map(((x, y)) => @holders.get((at.x + x, at.y + y)))
}

fn Allotment.fits(self, bid: Bid, tolerance: Int) -> Bool {
  100 * (bid.place.change_count + @holders_under(bid).size) <= tolerance * bid.size
}

fn Allotment.examine(self, bid: Bid) -> Grant {
  shares_with = Set.of(@holders_under(bid)).keys().sorted()
  Grant { frame: bid.frame, place: bid.place, shares_with }
}

fn Allotment.grant(edit self, bid: Bid, sheet: Picture) {
  @granted.push(@examine(bid))
  at = bid.place.placement
  for (x, y) in model.visible_points(sheet) {
    is_inside = bid.sprite.get(y - at.y)?.get(x - at.x) is not none
    if is_inside and not @holders.has((x, y)) { @holders[(x, y)] = bid.frame }
  }
}

pub fn Allotment.holders_beside(self, points: [(Int, Int)]) -> List<Int> {
  beside = @holders.filter((held, _) => points.any(point => model.are_neighbors(point, held)))
  Set.of(beside.values()).keys().sorted()
}
