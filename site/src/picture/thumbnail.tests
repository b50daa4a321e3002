import ../rules/cliff { Bit, Blow, Cliff }

fn pixel(picture: Thumbnail, x: Int, y: Int) -> [u8] {
  at = (y / cells_per_pixel * width + x / cells_per_pixel) * 3
  picture[at..at + 3]
}

test "a thumbnail shows sky, stone and a dark hollow, each in its place" {
  var rock = Cliff(Strata { seed: 1 })
  for y in 150..170 {
    for x in 100..110 {
      for layer in 0..25 {
        blow = Blow { bit: Bit { cell: y * slab.width + x, layer }, speed: 400, angle: 45 }
        while not rock.strike(blow, []) {}
      }
    }
  }

  picture = paint(rock.beds, rock.cores)
  expect pixel(picture, 0, 0) is [red, _, blue] and blue > red + 20
  expect pixel(picture, 160, 105) is [red, _, blue] and red > 150 and red > blue + 20
  expect pixel(picture, 105, 160).all(amount => amount < 100)
}
