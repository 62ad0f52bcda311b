import ./parse { parse }
import ./paths { Paths, Unroller }
import ./pipeline { Pipeline }

// Reads a description, and unrolls it from its first entry point.
pub fn unrolled(text: Str) -> (Pipeline, Paths) {
  pipeline = parse(text)
  (pipeline, Unroller.new(pipeline).paths_from(pipeline, pipeline.entries()[0]))
}
