const short = Evening { rows: [4, 8], words: [5, 5, 5] }
const ample = Evening { rows: [4, 8, 8], words: [5, 5, 5] }

test "part way through, the rows have lost what the words have gained" {
  scene = short.scene_at(6)
  expect scene.lost == [4, 2] and scene.laid == [5, 1, 0]
  expect scene.loose_end == Place { piece: 1, along: 2 }
  expect scene.needle == Place { piece: 1, along: 1 }
  expect scene.hem == 1250
}

test "he stops at the knot" {
  expect short.outcome() == :gives_out(Place { piece: 2, along: 2 }, 3)
  expect short.scene_at(99).laid == [5, 5, 2]
  expect short.scene_at(99).hem == 2000
}

test "he keeps what the speech doesn't need" {
  expect ample.outcome() == :finishes(5)
  expect ample.scene_at(99).lost == [4, 8, 3]
}

test "exactly enough thread is enough" {
  expect Evening { rows: [15], words: [5, 5, 5] }.outcome() == :finishes(0)
}

test "if the thread ends with a word, the knot is on the next" {
  expect Evening { rows: [10], words: [5, 5, 5] }.outcome()
    is :gives_out(Place { piece: 2, along: 0 }, 5)
}
