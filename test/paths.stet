// The long paths that the scripts in this folder use.

// A path of this many names, all the same.
pub fn down(levels: Size) -> List<Text> { List.filled(levels, Text("down")) }
