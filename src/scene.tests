const small = Shape { char: 'a', box: Rect { left: 0, top: -10, right: 10, bottom: 0 } }
const wide = Shape { char: 'A', box: Rect { ..small.box, right: 20 } }

// A letter that's 10 by 10, and the x, y and opacity of each of its poses.
fn square(poses: [(Int, Int, Int)]) -> Actor {
  Actor {
    poses: poses.map(((x, y, opacity)) => Pose { shape: small, at: Point { x, y }, opacity }),
  }
}

// A letter that stands at one x, and has these shapes in turn.
fn standing(x: Int, shapes: [Shape]) -> Actor {
  Actor { poses: shapes.map(shape => Pose { shape, at: Point { x, y: 0 }, opacity: 100 }) }
}

fn can_pass_origin(poses: [(Int, Int, Int)]) -> Bool {
  still = square(poses.map(_ => (0, 0, 100)))
  Scene.checked([still, square(poses)], poses.size - 1) is not none
}

test "a letter may touch another's box, and go around it" {
  expect can_pass_origin([(-10, 0, 100), (-10, -10, 100), (10, -10, 100), (10, 0, 100)])
}

test "a letter may not overlap another, jump through it or cut its corner" {
  expect not can_pass_origin([(20, 0, 100), (9, 0, 100)])
  expect not can_pass_origin([(-20, 0, 100), (20, 0, 100)])
  expect not can_pass_origin([(-10, 0, 100), (0, -10, 100)])
}

test "an overlap is found at any tick of a long scene" {
  tick = each(0..=2 * stretch_ticks + 1)
  expect not can_pass_origin(
    List.filled_by(2 * stretch_ticks + 2, at => (if at == tick { 9 } else { 20 }, 0, 100))
  )
}

test "a letter counts until it has faded completely" {
  expect can_pass_origin([(0, 0, 0), (0, 20, 0), (0, 20, 100)])
  expect not can_pass_origin([(0, 20, 1), (0, 0, 0)])
}

test "every actor needs a pose for every tick" {
  expect Scene.checked([square([(0, 0, 100), (0, 0, 100)])], 2) is none
}

test "a letter can't slip past the check by having an empty box" {
  empty = Shape { ..small, box: Rect { ..small.box, right: 0 } }
  expect Scene.checked([standing(0, [empty, empty])], 1) is none
  expect Scene.checked([standing(0, [empty, small, small])], 2) is none
}

test "a letter needs room for each shape, but only while it has it" {
  grows = standing(0, [small, wide, wide])
  expect Scene.checked([grows, standing(19, [small, small, small])], 2) is none
  expect Scene.checked([grows, square([(10, 0, 100), (20, 0, 100), (20, 0, 100)])], 2) is not none
}

test "a letter can't slip past the check by growing at the last tick" {
  expect Scene.checked([standing(0, [small, wide]), standing(10, [small, small])], 1) is none
}
