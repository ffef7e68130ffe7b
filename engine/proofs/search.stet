// Lemmas which show that each step of a search keeps to the schedule that's wanted.

part of curves

proof fn search_finds_prompt(
  whole: Shape,
  gap: Int,
  count: Int,
  wanted: Int,
  times: [Int],
  skip: Int,
  part: Part,
  from: Int,
  time: Int,
) {
  require is_search(whole, gap, count, wanted, times, skip, :piece(part), from), times.size < count
  require part.start <= time < part.end

  spec after = shapes.ways(:piece(part), time + 1)

  require after <= skip < shapes.ways(:piece(part), time)

  spec left = skip - after + shapes.missed(part.rest, part.reach, time)
  claim left == skip - shapes.ways(:piece(part), time) + shapes.ways(part.rest, time + gap)
  claim is_search(whole, gap, count, wanted, times + [time], left, part.rest, time + gap)

  if time < from { shapes.ways_never_rise(:piece(part), gap, time + 1, from) }
  shapes.ways_add_up(part, gap, time)
  shapes.ways_never_rise(part.rest, gap, time + gap, time + max(part.reach else gap, gap))
  shapes.leads_to_rest(whole, gap, wanted, times, skip, part, from, time)
}
