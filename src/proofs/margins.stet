// Why the room that's asked for is real. Margins that are enough for every path leave that much
// free at each place, by whichever path a packet comes.

part of room

spec fn left_free(pipeline: Pipeline, entry: Int, free: Margins, end: End, path: [Int]) -> Int {
  match end {
    :header => free.head - gained_along(pipeline, entry, path)
    :trailer => free.tail - appended_along(pipeline, entry, path)
  }
}

spec fn is_needed(pipeline: Pipeline, paths: Paths, end: End, place: Int, bytes: Int) -> Bool {
  every entry: Size {
    every free: Margins {
      every journey: Journey {
        if unrolls(paths.nodes, paths.links, pipeline, entry)
            and has_room(pipeline, entry, free)
            and reaches(paths.links, journey.path, place) {
          bytes <= left_free(pipeline, entry, free, end, journey.path)
        }
      }
    }
  }
}

proof fn need_passes_back(pipeline: Pipeline, paths: Paths, end: End, link: Link, ahead: Int) {
  require link.from < paths.nodes.size, paths.nodes[link.from] < pipeline.nodes.size
  claim if paths.links.has(link) and is_needed(pipeline, paths, end, link.to, ahead) {
    is_needed(
      pipeline,
      paths,
      end,
      link.from,
      ahead + pipeline.nodes[paths.nodes[link.from]].stage.growth_at(end),
    )
  }

  spec growth = pipeline.nodes[paths.nodes[link.from]].stage.growth_at(end)
  if paths.links.has(link) and is_needed(pipeline, paths, end, link.to, ahead) {
    prove every entry: Size {
      every free: Margins {
        every journey: Journey {
          if unrolls(paths.nodes, paths.links, pipeline, entry)
              and has_room(pipeline, entry, free)
              and reaches(paths.links, journey.path, link.from) {
            ahead + growth <= left_free(pipeline, entry, free, end, journey.path)
          }
        }
      }
    } by {
      spec longer = Journey { path: journey.path + [Int(link.route)] }
      prove reaches(paths.links, longer.path, link.to)
    }
  }
}
