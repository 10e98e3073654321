// How a thread and a post's history are split into pages. Everything counts from 1.
pub const posts_per_page = 25
pub const wordings_per_page = 10

pub fn page_of(post_number: Int) -> Int { post_number.ceil_div(posts_per_page) }
pub fn history_page_of(revision: Int) -> Int { revision.ceil_div(wordings_per_page) }
