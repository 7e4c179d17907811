// Looks for a match's rival by the rule in NOTES.md. It compares every place of the frame in full.
import ./comparison { Placement }
import ./fixtures { frame_of, sheet_of }
import ./geometry { Flip }
import ./model { Scene }
import ./plain_search
import ./report_reader { Place }

// `all` has the report's matches and its art that resembles a frame.
pub fn rival_of(place: Place, all: [Place], scene: Scene, tolerance: Int) -> (Int, Int)? {
  unsourced = unsourced_art(all, scene)
  if unsourced.is_empty() { return none }
  picture = scene.frames[place.frame]
  frame = frame_of(model.sketch(picture))
  change_count = place.map?.changes.size else 0
  sheet = sheet_of(model.sketch(scene.sheet))
  own = Placement { x: place.area.x, y: place.area.y, flip: Flip.all[place.flip] }
  is_adrift = not plain_search.is_on_grid(frame, own)
    and not plain_search.is_box_isolated(own.area(frame), sheet)
  rivals = plain_search.every_place(frame, sheet).filter(other => {
    at = other.placement
    100 * other.change_count <= tolerance * frame.visible_count
      and not other.is_doubtful
      and model.visible_points(model.flips(picture)[Int(at.flip)])
        .any(((x, y)) => unsourced.has((at.x + x, at.y + y)))
      and (other.change_count < change_count or (is_adrift and plain_search.is_on_grid(frame, at)))
  })

  best = try rivals.min_by(other => (other.change_count, other.placement.y, other.placement.x))
  (best.placement.x, best.placement.y)
}

fn unsourced_art(all: [Place], scene: Scene) -> Set<(Int, Int)> {
  held = Set.of(all.flat_map(place => {
    sprite = model.flips(scene.frames[place.frame])[place.flip]
    model.art_of(sprite, scene.sheet, place.area.x, place.area.y)
  }))

  Set.of(model.visible_points(scene.sheet)).difference(held)
}
