// The ids, sources and limits that several scripts use.

// The most local sources that a daemon may have.
pub const max_sources = 100_000

// A hold time that outlasts any script, in seconds.
pub const hour = 3600

pub const s = "10.0.0.1 239.1.1.1"
pub const t = "10.0.0.2 239.1.1.1"

// A different IPv4 source for each number.
pub fn nth_source(i: Int) -> Text { "10.{i >> 16}.{(i >> 8) & 255}.{i & 255} 239.1.1.1" }

// With this id and these sources, an update's line is about as long as any can be.
pub const long_id = "a-rendezvous-point-whose-id-is-about-as-long-as-any-id-can-be"

pub fn long_source(i: Int) -> Text {
  address =
    "2001:db8:1111:2222:3333:4444:{(0x1000 + (i >> 8)).hex(4)}:{(0x1000 + (i & 255)).hex(4)}"
  "{address} ff0e:1111:2222:3333:4444:5555:6666:7777"
}
