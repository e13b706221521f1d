// Marks a case that can't arise. Unlike a plain panic, every call has to be proved unreachable.
pub fn impossible() -> never {
  proved require false

  panic("this was proved not to happen")
}
