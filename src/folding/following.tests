test "a parcel is shown for as long as it's followed, in either case" {
  var folder = flooded()
  folder.follow("pk77")
  folder.follow("PK77")
  for _ in 0..10 { expect folder.feed(scan(77)) == :followed }
  expect folder.feed(scan(78)) is none
  expect folder.unfollow("Pk77") and not folder.unfollow("PK77")
  expect folder.feed(scan(77)) is none
}
