import ./room { ceiling }
import ../rules/farm { most_sheep }

test "in a crowd of any size, each sheep has a place of her own, within the picture" {
  set_time_limit(120s)
  area = each(before_fence, beyond_fence, pasture)
  for count in 1..=most_sheep {
    grid = Grid(area, count)
    places = List.filled_by(count, index => grid.place(index))
    expect places.all(it => 0.0 < it.x < stage_width and ceiling < it.y < stage_height)
    expect Set.of(places.map(it => (it.x.round().to_int(), it.y.round().to_int()))).size == count
  }
}
