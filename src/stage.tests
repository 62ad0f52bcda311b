test "room is set by the farthest point, even if the stage undoes it" {
  stage = Stage.of([:strip(4), :add(20), :append(16), :strip(10), :trim(4)])
  expect stage.headroom == 16 and stage.head_growth == 6
  expect stage.tailroom == 16 and stage.tail_growth == 12
  expect stage.min_length == 4
}

test "an alignment applies where it stands among the steps" {
  expect Stage.of([:align(8), :add(2)]).alignment == Alignment { boundary: 8, remainder: 0 }
  expect Stage.of([:add(2), :align(8)]).alignment == Alignment { boundary: 8, remainder: 2 }
  expect Stage.of([:align(2), :strip(14), :align(4)]).alignment
    == Alignment { boundary: 4, remainder: 2 }
}

test "a stage that no packet could satisfy is refused" {
  expect Stage.of([:align(4), :add(2), :align(4)]) fails :alignments_conflict
  expect Stage.of([:add(max_bytes), :add(1)]) fails :moves_too_far
  expect Stage.of([:trim(max_bytes), :trim(1)]) fails :moves_too_far
}
