test "a frame has about 100,000 calls, over half of them on the ground, and a few hundred materials" {
  city = City(frames: 1, mixes_materials: each(false, true))
  sprites = city.view(0)
  expect 99_000 <= sprites.size <= 101_000
  expect sprites.count(sprite => sprite.layer == 0) > sprites.size / 2
  expect Set.of(sprites.map(sprite => sprite.layer)).size == 201
  expect Set.of(sprites.map(sprite => sprite.material)).size == 336
}
