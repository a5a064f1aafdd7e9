import ./dashboard { clock }

fn cleanup_columns(number: Size) -> List<Int> {
  for_day(number, 5).filter_map(each => match each.kind {
    :cleanup(square) => square.column + 1
    :held_train => none
  })
}

test "each level has the cleanups and held trains of the owner's table" (number: u16) {
  (level, cleanups, held_trains) = each(
    (1, "", ""),
    (2, "11:00 am", ""),
    (3, "11:00 am, 2:00 pm", "12:40 pm"),
    (4, "11:00 am, 2:00 pm, 4:00 pm", "12:40 pm, 3:20 pm"),
    (5, "11:00 am, 2:00 pm, 4:00 pm, 5:30 pm", "12:40 pm, 3:20 pm, 6:00 pm"),
  )
  mishaps = for_day(number, Level(level))
  expect mishaps.filter(it => it.kind is :cleanup(_)).map(it => clock(it.starts)).join(", ")
    == cleanups
  expect mishaps.filter(it => it.kind is :held_train).map(it => clock(it.starts)).join(", ")
    == held_trains
}

test "the first cleanup is in column 2 plus the last digit, and each later one three further" {
  expect cleanup_columns(42) == [4, 7, 10, 3]
  expect cleanup_columns(19) == [11, 4, 7, 10]
  expect cleanup_columns(0) == [2, 5, 8, 11]
  expect cleanup_columns(999_999) == [11, 4, 7, 10]
}
