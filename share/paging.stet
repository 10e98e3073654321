// How a thread is split into pages. Posts and pages both count from 1.
pub const posts_per_page = 25

pub fn page_of(post_number: Int) -> Int { post_number.ceil_div(posts_per_page) }
