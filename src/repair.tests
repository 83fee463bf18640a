import ./pictures { gray }

test "the band only keeps the rows that are within reach" {
  var repairer = Repairer(40)
  for _ in 0..1000 {
    _ = repairer.push([Row { pixels: [gray(30000), [0, 0, 0, 0]], marks: [:clean, :thin] }])
    expect repairer.band.size <= 84
  }
}
