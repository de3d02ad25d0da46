// A letter that's 10 by 10, and the x, y and opacity of each of its poses.
fn square(poses: [(Int, Int, Int)]) -> Actor {
  Actor {
    char: 'A',
    box: Rect { left: 0, top: -10, right: 10, bottom: 0 },
    poses: poses.map(((x, y, opacity)) => Pose { at: Point { x, y }, opacity }),
  }
}

fn can_pass_origin(poses: [(Int, Int, Int)]) -> Bool {
  still = square(poses.map(_ => (0, 0, 100)))
  Scene.checked([still, square(poses)], poses.size - 1) is not none
}

test "a letter may touch another's box, and go around it" {
  expect can_pass_origin([(-10, 0, 100), (-10, -10, 100), (10, -10, 100), (10, 0, 100)])
}

test "a letter may not overlap another, jump through it or cut its corner" {
  expect not can_pass_origin([(20, 0, 100), (9, 0, 100)])
  expect not can_pass_origin([(-20, 0, 100), (20, 0, 100)])
  expect not can_pass_origin([(-10, 0, 100), (0, -10, 100)])
}

test "a letter counts until it has faded completely" {
  expect can_pass_origin([(0, 0, 0), (0, 20, 0), (0, 20, 100)])
  expect not can_pass_origin([(0, 20, 1), (0, 0, 0)])
}

test "every actor needs a pose for every tick" {
  expect Scene.checked([square([(0, 0, 100), (0, 0, 100)])], 2) is none
}

test "a letter can't slip past the check by having an empty box" {
  still = square([(0, 0, 100), (0, 0, 100)])
  expect Scene.checked([Actor { ..still, box: Rect { ..still.box, right: 0 } }], 1) is none
}
