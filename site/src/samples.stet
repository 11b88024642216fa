// Two builds of a made-up door control unit. One new call to snprintf lies between them.

pub const too_large: Str = embed "samples/door-418.map"
pub const fitting: Str = embed "samples/door-417.map"
