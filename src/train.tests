import ./geometry { east, point }

test "full right lock drives a circle of five meters" {
  var train = Train.new(Pose { position: point(0.0, 0.0), heading: east })
  for _ in 0..400 {
    train = train.moved(0.1, 6)
    expect ((train.tractor.position - point(0.0, 5.0)).length() - 5.0).abs() < 0.06
  }
}
