import ./model { Sketch }
import ./parse { parse }
import ./paths { Paths, Unroller }
import ./pipeline { Pipeline }
import ./sketches { describe }

// Reads a description, and unrolls it from the entry point with this name.
pub fn unrolled(text: Str, entry_name: Str = "in") -> (Pipeline, Paths) {
  pipeline = parse(text)
  entry = pipeline.nodes.find_where(node => node.name == entry_name) else panic("it's declared")
  (pipeline, Unroller.new(pipeline).paths_from(pipeline, entry))
}

// Unrolls a generated graph from its first entry point.
pub fn unrolled_sketch(sketch: Sketch) -> (Pipeline, Paths) { unrolled(describe(sketch), "n0") }
