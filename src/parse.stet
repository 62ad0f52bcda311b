// Reads a description, which has one declaration on each line, in any order:
//
//   pool NAME size BYTES align BYTES
//   entry NAME payload BYTES offset BYTES pool NAME
//   stage NAME: STEP BYTES, STEP BYTES, ...
//   route NAME -> NAME SHARE% limit TIMES

import ./alignment { Boundary, max_boundary }
import ./pipeline { Limit, Mistake, Node, Percent, Pipeline, Pool, Route, Share }
import ./stage { ByteCount, Stage, Step, max_bytes }

// A route whose ends may not have been declared yet.
type NamedRoute { from: Str, to: Str, line: Size, share: Percent, limit: Limit? }

pub fn parse(text: Str) -> Pipeline {
  var nodes = List<Node>(), routes = List<NamedRoute>(), pools = List<Pool>()
  var pool_names = Map<Size, Str>()  // for each entry point that names one
  for index, whole_line in text.trim_prefix("\u{feff}").lines() {
    line = index + 1
    content = without_comment(whole_line, line).trim()
    keyword = content.words().first() else continue
    rest = content.trim_prefix(keyword)
    match keyword {
      "pool" => pools.push(parse_pool(rest, line))
      "entry" => {
        (entry, pool_name) = parse_entry(rest, line)
        if pool_name is some(name) { pool_names[nodes.size] = name }
        nodes.push(entry)
      }
      "stage" => nodes.push(parse_stage(rest, line))
      "route" => routes.push(parse_route(rest, line))
      else => fail Mistake {
        line,
        message: "expected pool, entry, stage or route, but found '{keyword}'",
      }
    }
  }

  resolve_pools(pool_names, pools, edit nodes)
  pipeline = Pipeline { routes: resolve(routes, nodes), nodes, pools }
  check_reachable(pipeline)
  pipeline
}

// An editor may start a new line at any of these, so a comment with one could hide a declaration.
const other_line_breaks: List<Text> = ["\r", "\u{b}", "\u{c}", "\u{85}", "\u{2028}", "\u{2029}"]

fn without_comment(text: Str, line: Size) -> Str {
  (content, some(comment)) = text.cut('#') else return text
  if other_line_breaks.any(line_break => comment.trim_end().contains(line_break)) {
    fail Mistake { line, message: "a line has to end with LF or CR LF" }
  }

  content
}

fn parse_pool(text: Str, line: Size) -> Pool {
  [name, "size", size, "align", boundary] = text.words().list()
    else fail Mistake { line, message: "expected 'pool NAME size BYTES align BYTES'" }
  Pool {
    name: parse_name(name, line),
    line,
    size: parse_bytes(size, line),
    boundary: parse_boundary(boundary, line),
  }
}

// Also returns the name of the entry point's pool, which may not have been declared yet.
fn parse_entry(text: Str, line: Size) -> (Node, Str?) {
  usage = "expected 'entry NAME payload BYTES [offset BYTES] [pool NAME]'"
  (name, size, offset, pool_name): (Str, Str, Str?, Str?) = match text.words().list() {
    [name, "payload", size] => (name, size, none, none)
    [name, "payload", size, "offset", offset] => (name, size, offset, none)
    [name, "payload", size, "pool", pool] => (name, size, none, pool)
    [name, "payload", size, "offset", offset, "pool", pool] => (name, size, offset, pool)
    [name, "payload", size, "pool", pool, "offset", offset] => (name, size, offset, pool)
    else => fail Mistake { line, message: usage }
  }

  entry = Node {
    name: parse_name(name, line),
    line,
    stage: Stage.empty(),
    max_payload: parse_bytes(size, line),
    offset: if offset is some(bytes) { parse_bytes(bytes, line) } else { none },
  }

  (entry, pool_name)
}

fn parse_stage(text: Str, line: Size) -> Node {
  (head, body) = text.cut(':')
  [word] = head.words().list()
    else fail Mistake { line, message: "expected 'stage NAME' or 'stage NAME: STEP, STEP'" }
  name = parse_name(word, line)
  steps = if body is some(list) and not list.is_blank() {
    list.split(',').list().map(step => parse_step(step, line))
  } else {
    []
  }

  stage = Stage.of(steps) catch e { fail Mistake { line, message: e.message } }
  Node { name, line, stage, max_payload: none }
}

fn parse_step(text: Str, line: Size) -> Step {
  match text.words().list() {
    ["add", size] => :add(parse_bytes(size, line))
    ["strip", size] => :strip(parse_bytes(size, line))
    ["append", size] => :append(parse_bytes(size, line))
    ["trim", size] => :trim(parse_bytes(size, line))
    ["align", size] => :align(parse_boundary(size, line))
    else => fail Mistake {
      line,
      message: "expected add, strip, append, trim or align and a number, but found '{text.trim()}'",
    }
  }
}

fn parse_route(text: Str, line: Size) -> NamedRoute {
  usage = Mistake { line, message: "expected 'route FROM -> TO [SHARE%] [limit TIMES]'" }
  (before, some(after)) = text.cut_text("->") else fail usage
  [from] = before.words().list() else fail usage
  (to, share, limit): (Str, Str, Str?) = match after.words().list() {
    [to] => (to, "100%", none)
    [to, "limit", limit] => (to, "100%", limit)
    [to, share] => (to, share, none)
    [to, share, "limit", limit] => (to, share, limit)
    else => fail usage
  }

  NamedRoute {
    from,
    to,
    line,
    share: parse_share(share, line),
    limit: if limit is some(times) { parse_limit(times, line) } else { none },
  }
}

const name_bytes = ascii_set_where(c => c is 'a'..='z' | 'A'..='Z' | '0'..='9' | '_' | '-' | '.')

fn parse_name(word: Str, line: Size) -> Text {
  if word.skip(0, name_bytes) == word.size { return word }
  fail Mistake { line, message: "a name has only letters, digits, _, - and ., unlike '{word}'" }
}

fn parse_bytes(word: Str, line: Size) -> ByteCount {
  if word.parse_digits(10) is some(number) and ByteCount.of(number) is some(bytes) { return bytes }
  fail Mistake { line, message: "expected a size from 0 to {max_bytes}, but found '{word}'" }
}

fn parse_boundary(word: Str, line: Size) -> Boundary {
  if word.parse_digits(10) is some(number) and Boundary.of(number) is some(bytes) { return bytes }
  fail Mistake { line, message: "expected a power of two up to {max_boundary}, but found '{word}'" }
}

fn parse_limit(word: Str, line: Size) -> Limit {
  if word.parse_digits(10) is some(number) and Limit.of(number) is some(limit) { return limit }
  fail Mistake { line, message: "expected a limit of 1 or more, but found '{word}'" }
}

fn parse_share(word: Str, line: Size) -> Percent {
  if word.strip_suffix("%") is some(digits)
      and Share.read(digits) is some(number)
      and Percent.of(number) is some(share) {
    return share
  }

  fail Mistake {
    line,
    message: "expected a share from 0% to 100%, with up to 6 decimals, but found '{word}'",
  }
}

fn number_nodes(nodes: [Node]) -> Map<Text, Size> {
  var ids = Map<Text, Size>()
  for id, node in nodes {
    first = ids.get_or_insert(node.name, id)
    if first != id {
      message = "{node.name} is already declared on line {nodes[first].line}"
      fail Mistake { line: node.line, message }
    }
  }

  ids
}

fn resolve_pools(pool_names: Map<Size, Str>, pools: [Pool], edit nodes: [Node]) {
  var ids = Map<Text, Size>()
  for id, pool in pools {
    first = ids.get_or_insert(pool.name, id)
    if first != id {
      message = "the pool {pool.name} is already declared on line {pools[first].line}"
      fail Mistake { line: pool.line, message }
    }
  }

  for entry, name in pool_names {
    nodes[entry].pool = ids.get(name)
      else fail Mistake { line: nodes[entry].line, message: "the pool '{name}' isn't declared" }
  }
}

fn resolve(named_routes: [NamedRoute], nodes: [Node]) -> List<Route> {
  ids = number_nodes(nodes)
  var routes = List<Route>(), joined = Set<(Size, Size)>()
  var shared_out = List.filled(nodes.size, Share.units(0))
  for named in named_routes {
    line = named.line
    from = ids.get(named.from) else fail Mistake { line, message: "'{named.from}' isn't declared" }
    to = ids.get(named.to) else fail Mistake { line, message: "'{named.to}' isn't declared" }
    if nodes[to].max_payload is not none {
      fail Mistake { line, message: "a route can't lead into the entry point {named.to}" }
    }

    if joined.has((from, to)) {
      fail Mistake { line, message: "there's already a route {named.from} -> {named.to}" }
    }

    shared_out[from] += named.share
    if shared_out[from] > 100 {
      fail Mistake { line, message: "the shares out of {named.from} add up to more than 100%" }
    }

    joined.add((from, to))
    routes.push(Route { from, to, line, share: named.share, limit: named.limit })
  }

  routes
}

// A stage that nothing leads to is probably missing a route, and no buffer would have room for it.
fn check_reachable(pipeline: Pipeline) {
  entries = pipeline.entries()
  if entries.is_empty() {
    fail Mistake { line: none, message: "there's no entry point" }
  }

  // allow(slow-guard): one pass over the entry points, for the whole description
  for id, is_reached in pipeline.network().graph.reached(entries) {
    node = pipeline.nodes[id]
    if not is_reached {
      fail Mistake { line: node.line, message: "no path from an entry point reaches {node.name}" }
    }
  }
}
