// Why a safe plan with no copies works in any buffer of a pool that it fits.

part of rules

proof fn safe_offset_suits_pool(
  pipeline: Pipeline,
  entry_plan: EntryPlan,
  payload: Int,
  pool: Pool,
) {
  require entry_plan.copies.is_empty(), is_safe(pipeline, entry_plan)
  require pipeline.nodes.get(entry_plan.entry) is some(node)
    and node.max_payload is some(bytes)
    and bytes == payload
  require fits(pool, entry_plan.buffer.size, entry_plan.buffer.boundary)
  claim suits_in_pool(pipeline, entry_plan.entry, pool, entry_plan.buffer.offset)

  spec at = Position { offset: entry_plan.buffer.offset }
  safe_offset_has_room(pipeline, entry_plan, payload, pool.size)
  prove every base: Position {
    every journey: Journey {
      if base.offset % pool.boundary == 0 and is_path(pipeline, entry_plan.entry, journey.path) {
        is_aligned_in(
          steps_of(pipeline, end_of(pipeline, entry_plan.entry, journey.path)),
          base.offset + at.offset - gained_along(pipeline, entry_plan.entry, journey.path),
        )
      }
    }
  } by {
    aligned_at_any_base(
      steps_of(pipeline, end_of(pipeline, entry_plan.entry, journey.path)),
      arriving(pipeline, entry_plan, 0, journey.path),
      pool,
      base.offset,
    )
  }
}

proof fn safe_offset_has_room(pipeline: Pipeline, entry_plan: EntryPlan, payload: Int, size: Int) {
  require entry_plan.copies.is_empty(), is_safe(pipeline, entry_plan)
  require pipeline.nodes.get(entry_plan.entry) is some(node)
    and node.max_payload is some(bytes)
    and bytes == payload
  require entry_plan.buffer.size <= size
  claim has_room(pipeline, entry_plan.entry, Margins {
    head: entry_plan.buffer.offset,
    tail: size - entry_plan.buffer.offset - payload,
  })

  spec at = Position { offset: entry_plan.buffer.offset }
  spec free = Margins { head: at.offset, tail: size - at.offset - payload }
  prove every journey: Journey {
    if is_path(pipeline, entry_plan.entry, journey.path) {
      is_enough_in(
        steps_of(pipeline, end_of(pipeline, entry_plan.entry, journey.path)),
        free.head - gained_along(pipeline, entry_plan.entry, journey.path),
        free.tail - appended_along(pipeline, entry_plan.entry, journey.path),
      )
    }
  } by {
    stays_in_place(pipeline, entry_plan, payload, journey.path)
    prove is_safe_at_end(pipeline, entry_plan, payload, journey.path)
  }
}

proof fn aligned_at_any_base(steps: [Step], packet: Packet, pool: Pool, base: Int) {
  require is_safe_in(steps, packet),
    packet.buffer.boundary <= pool.boundary,
    base % pool.boundary == 0
  claim is_aligned_in(steps, base + packet.head)
}
