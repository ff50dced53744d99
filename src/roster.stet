// Who takes part, and how many of them it takes to decide something.

pub const servers_per_site = 4

// Any two groups of three servers share two, and at most one of those is a liar.
pub const quorum = 3

// Sites and seats count from 0 in the code, and from 1 for the user.
pub type SiteId = Size
pub type SiteCount = Int where 1 <= it <= 1 << 56  // Any Size but 0.

// A server's place in its site.
pub type Seat = Int where 0 <= it < servers_per_site

pub const seats: [Seat; 4] = [0, 1, 2, 3]

pub data ServerId { site: SiteId, seat: Seat }

pub ServerId is Shown {
  fn text(self) -> Text { "{@site + 1}.{@seat + 1}" }
}

expect "{ServerId { site: 1, seat: 3 }}" == "2.4"
