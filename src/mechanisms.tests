// Mechanisms that the tests of several modules use.

const examples = embed "../examples/"

// The text of a file in examples/.
pub fn example(name: Str) -> Text {
  (_, bytes) =
    examples.first_where(((file, _)) => file == "{name}.txt") else panic("no such example")
  bytes.utf8_lossy()
}

// Tests edit this one and count its lines, so it's without the comment that it begins with.
pub const michaelis_menten: Text = example("michaelis-menten").cut('\n').1 else panic("it's empty")

pub const competitive_inhibition = example("competitive-inhibition")
pub const ordered_bi_bi = example("ordered-bi-bi")
pub const ping_pong = example("ping-pong")
pub const two_sites = example("two-sites")

// In these, each product can bind again.
pub const reversible = michaelis_menten.replace("-> E + P  : k2", "<-> E + P : k2, k-2")
pub const reversible_inhibited = example("initial-rate")

pub const reversible_ping_pong = ping_pong
  .replace("-> F + P  : k2", "<-> F + P : k2, k-2")
  .replace("-> E + Q  : k4", "<-> E + Q : k4, k-4")
