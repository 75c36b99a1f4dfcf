import shading

test "each color has its own column, and each fate its own line" {
  var sea = Sea.new()
  sea.emit(9, 0, :up, shading.rgb(1, 0.5, 0.25))
  sea.tick()
  sea.emit(9, 9, :up, shading.rgb(0, 0, 0.5))
  expect lines(sea) == [
    Line { fate: "Traveling", red: 729, green: 378, blue: 100_189 },
    Line { fate: "Absorbed", red: 14_214, green: 2597, blue: 688 },
    Line { fate: "Gone", red: 185_057, green: 97_025, blue: 49_123 },
    Line { fate: "Emitted", red: 200_000, green: 100_000, blue: 150_000 },
  ]
}
