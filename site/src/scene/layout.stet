// Where things go in the picture of the fence, in the units of its viewBox.

pub const width = 1200
pub const height = 400
pub const ground = 300
pub const post_gap = 46

pub fn x_of(post: Int) -> Int { post * post_gap }
