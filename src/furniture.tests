import ./samples { arm, legs, sofa }

test "the savings of the parts that are off add up" {
  piece = Piece { size: sofa, keep_upright: false, parts: [legs(), arm("left"), arm("right")] }
  expect piece.without([false, false, false]) == sofa
  expect piece.without([true, false, false]) == Dimensions { ..sofa, height: 650 }
  expect piece.without([false, true, true]) == Dimensions { ..sofa, width: 1_600 }
}

test "a piece is never smaller than a part that's still on it" {
  frame = Part {
    name: "frame",
    size: Dimensions { width: 1_800, depth: 880, height: 720 },
    saves: Savings {},
  }

  cover = Part { name: "cover", size: sofa, saves: Savings { width: 200, depth: 40, height: 60 } }
  piece = Piece { size: sofa, keep_upright: false, parts: [cover, frame] }
  expect piece.without([true, false]) == frame.size
  expect piece.without([false, true]) == sofa
  expect piece.without([true, true]) == Dimensions { width: 1_700, depth: 860, height: 690 }
}

test "a squash adds to the savings of the parts that are off" {
  squash = Savings { width: 10, depth: 20, height: 30 }
  piece = Piece { size: sofa, squash, keep_upright: false, parts: [legs()] }
  expect piece.without([false]) == Dimensions { width: 1_890, depth: 880, height: 720 }
  expect piece.without([true]) == Dimensions { width: 1_890, depth: 880, height: 620 }
}

test "straps don't squash a part that's still on" {
  squash = Savings { depth: 50, height: 300 }
  piece = Piece { size: sofa, squash, keep_upright: false, parts: [arm("left")] }
  expect piece.without([false]) == Dimensions { width: 1_900, depth: 900, height: 500 }
  expect piece.without([true]) == Dimensions { width: 1_750, depth: 850, height: 450 }
}

test "the parts can't be all of a piece" {
  expect leaves_a_body(Dimensions { ..sofa, width: 301 }, [arm("left"), arm("right")])
  expect not leaves_a_body(Dimensions { ..sofa, width: 300 }, [arm("left"), arm("right")])
  expect not leaves_a_body(Dimensions { ..sofa, height: 100 }, [legs()])
  back = Part { name: "back", size: sofa, saves: Savings { depth: 900 } }
  expect not leaves_a_body(sofa, [back])
}
