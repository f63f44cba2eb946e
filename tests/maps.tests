// The maps that several files' tests use.
import pathclean { PathMap, path_map }

pub fn work_map() -> PathMap { path_map([(`C:\proj`, "/work")]) }

pub fn cache_map() -> PathMap {
  path_map([(`C:\proj`, "/work"), (`D:\cache`, "/work/cache")])
}

const build_pairs: List<(Text, Text)> = [
  ("c:/proj/", "/work"),
  (`D:\cache`, "/work/cache"),
  (`\\Build\Tools`, "/opt//tools"),
  (`E:\`, "/mnt/e"),
]

// A test that calls this runs with the pairs in both orders.
pub fn build_map() -> PathMap {
  path_map(if each(false, true) { build_pairs.reversed() } else { build_pairs })
}
