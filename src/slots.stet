// Numbers the buffers that a packet can be in, so that one list can say what each of them needs.
//
// Each place has a slot with its own number, for the buffer that a packet arrives in. After those,
// each route has a slot for its copy.

import ./paths { Paths }

pub fn count(paths: Paths) -> Size { paths.size() + paths.links_of_route.size }

pub fn of_copy(paths: Paths, route: Size) -> Size { paths.size() + route }

pub fn is_place(paths: Paths, slot: Size) -> Bool { slot < paths.size() }
