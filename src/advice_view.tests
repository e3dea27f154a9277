test "all advice fits on two lines" {
  others: List<Advice> = [
    :starved,
    :dwindled,
    :short_of_food(:out_of_reach(9)),
    :brood_exposed(9),
    :swarmed(18),
    :too_few_workers,
    :no_pollen,
    :larvae_lacked_food,
    :larvae_lacked_nurses_or_pollen,
    :ripe(9),
  ]
  on_room = Remedy.all.flat_map(cure => [
    Advice.crowded(cure),
    :no_laying_room(cure),
    :no_room_for_nectar(cure),
  ])
  on_food = [false, true].flat_map(can_feed => [
    Advice.short_of_food(:hungry(0, can_feed)),
    :short_of_food(:hungry(7, can_feed)),
    :short_of_food(:low_in_reach(can_feed)),
    :short_for_winter(175, can_feed),
  ])
  for advice in others + on_room + on_food + Month.all.map(month => Advice.seasonal(month)) {
    lines = text(advice).lines()
    expect lines.size == 2 and lines.all(line => line.char_count() <= 79)
  }
}
