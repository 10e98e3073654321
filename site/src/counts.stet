// A count in words, such as "1 post" or "2 reports".

pub fn posts_text(count: Int) -> Text { count.with_noun("post", "posts") }
pub fn reports_text(count: Int) -> Text { count.with_noun("report", "reports") }
