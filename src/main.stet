// The command isn't wired up yet.

fn main() {}
