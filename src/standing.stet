// How far the forum trusts someone, which decides how many moderators their posts need.

pub type Standing = newcomer | regular | moderator

pub table Standing.checks_needed(self) -> Int {
  :newcomer              => 2
  :regular or :moderator => 1
}

// A member's standing follows their posts, unless a moderator has said otherwise.
pub type Trust = automatic | always_regular | always_newcomer

pub const cleared_posts_for_regular = 5

pub table standing_for(is_moderator: Bool, trust: Trust, has_enough_cleared: Bool) -> Standing {
  true  | _                | _     => :moderator
  false | :always_regular  | _     => :regular
  false | :always_newcomer | _     => :newcomer
  false | :automatic       | true  => :regular
  false | :automatic       | false => :newcomer
}
